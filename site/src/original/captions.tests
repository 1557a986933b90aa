import ../editing/helpers as editing { press }
import ../formats/parsing
import ./helpers { opened }
import ./origins

fn captions(post: Post) -> List<Text> {
  all = List.filled_by(post.blocks.size, at => at)
  all.filter(at => not post.blocks[at].pictures().is_empty()).map(at => caption_for(post, at))
}

fn figure(inside: Str) -> Text { "<figure>{inside}</figure>" }

fn caption(words: Str) -> Text { "<figcaption>{words}</figcaption>" }

test "a picture has its own figure's caption, above or below it, and not its neighbor's" {
  source = "<p><img></p>"
    + figure(caption("Mull<br>1990") + "<img>")
    + figure("<img>")
    + figure("<p><img><p><img></p>" + caption("Iona"))
  expect captions(origins.open_post(source)) == ["", "Mull 1990", "", "Iona", "Iona"]
}

test "in a gallery, a picture that has no caption of its own has the gallery's" {
  gallery = figure(figure("<img>") + figure("<img>" + caption("Mull")) + caption("Islands"))
  expect captions(origins.open_post(gallery)) == ["Islands", "Mull"]
}

test "a picture's caption is found as it's been edited" {
  var draft = opened(figure("<img>" + caption("The bay|")))
  press(edit draft, " at dusk")
  expect captions(draft.post()) == ["The bay at dusk"]
}

test "a picture that was pasted has the caption just below it" {
  blocks = parsing.from_pasted(figure("<img>" + caption("Mull")) + "<p><img><p>Rain.")
  expect captions(Post { blocks }) == ["Mull", ""]
}
