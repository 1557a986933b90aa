import json
import ../editing/draft { Draft }
import ../editing/helpers as editing { press }
import ../editing/inserting
import ../formats/saved { SavedPost }
import ./helpers { opened }

// Each line, with the number of the one that it came from.
fn origins_of(draft: Draft) -> Text {
  draft.blocks
    .map(it => "{it.text()}:{it.origin?.line else -1}")
    .join(" ")
    .replace("\u{fffc}", "img")
}

fn origins_after(source: Str, typed: Str) -> Text {
  var draft = opened(source)
  press(edit draft, typed)
  origins_of(draft)
}

test "only a post that's HTML remembers its source, and saving keeps it" {
  expect open_post("Hello there.").source is none
  post = open_post("<h1>a</h1><p>b")
  expect post.source == "<h1>a</h1><p>b" and post.blocks[0].origin == Origin { line: 1 }
  expect json.decode<SavedPost>(json.encode(SavedPost.of(post))).opened() == post
}

test "a line's origin goes with its words" {
  expect origins_after("<p>a|b<p>c", "\n") == "a:0 b:0 c:1"
  expect origins_after("<p>a|<p>c", "\nb") == "a:0 b:-1 c:1"
  expect origins_after("<p>a<p>|c", "\n") == "a:0 :-1 c:1"
  expect origins_after("<p>a<p>|b", "⌫") == "ab:0"
  expect origins_after("<ul><li>|a<li>|b", "⌫") == "b:1"
}

test "a line's origin stays with its words through a paste" {
  var draft = opened("<p>a<p>|b")
  inserting.insert(edit draft, as_pasted(opened("<p>x<p>y|").blocks, false))
  expect origins_of(draft) == "a:0 x:-1 yb:1"
}

test "Enter after a picture starts a line below its figure" {
  expect origins_after("<figure><img>|<figcaption>a</figure><p>c", "\nb") == "img:0 a:1 b:-1 c:2"
}
