import ../rules/post { Attribute, Letter, text_of }
import ./draft { Draft }
import ./formatting
import ./helpers { clean_after_keys, draft_of, press }

test "typing carries on the style before it, and a link only from inside" {
  expect clean_after_keys(["<b>a</b>|b"], "x") == "<p><strong>ax</strong>b</p>"
  expect clean_after_keys(["<a href=/a>a|b</a>"], "x") == `<p><a href="/a">axb</a></p>`
  expect clean_after_keys(["<a href=/a>ab</a>|"], "x") == `<p><a href="/a">ab</a>x</p>`
}

test "typing over a whole link rewords it and keeps its destination" {
  expect clean_after_keys(["|<a href=/a>here</a>|."], "my rye") == `<p><a href="/a">my rye</a>.</p>`
}

// The letters that something is true of, after a change to a line.
fn letters_after(line: Str, change: fn(edit Draft), has: fn(Letter) -> Bool) -> Text {
  var changed = draft_of([line])
  change(edit changed)
  text_of(changed.blocks[0].letters.filter(has))
}

fn french_after(line: Str, keys: Str) -> Text {
  letters_after(line, it => press(edit it, keys), it => it.lang == "fr")
}

test "typing carries on a language inside its phrase or line, and to the end of its word" {
  expect french_after("Say <i lang=fr>au |revoir</i>.", "re ") == "au re revoir"
  expect french_after("Say <i lang=fr>|merci|</i>.", "au revoir") == "au revoir"
  expect french_after("Say <i lang=fr>merc|</i>", "i to her") == "merci"
  expect french_after("<i lang=fr>Merci.|</i>", " Au revoir.") == "Merci. Au revoir."
}

const sponsored: List<Attribute> = [Attribute { name: "rel", value: "ad" }]

fn sponsored_after(line: Str, change: fn(edit Draft)) -> Text {
  letters_after(line, change, it => it.link?.attributes == some(sponsored))
}

test "a link keeps its attributes when it's reworded, readdressed or made longer" {
  link = "<a href=/f rel=ad>here</a>"
  expect sponsored_after("|{link}|.", it => press(edit it, "the ferry")) == "the ferry"
  expect sponsored_after("{link}|", it => press(edit it, "x")) == "here"
  expect sponsored_after("a |go {link}|.", it => formatting.set_link(edit it, "/g")) == "go here"
  expect sponsored_after("|{link}|.", it => formatting.set_link(edit it, none)) == ""
}
