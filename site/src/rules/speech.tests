import ../formats/parsing
import ../helpers { Line, blocks_of, drawn_blocks }
import ./repairs

fn heard(blocks: [Block]) -> List<Text> {
  frames = frames_of(blocks)
  List.filled_by(blocks.size, i => script(announce(blocks[i], frames[i])))
}

fn heard_near(line: Str, at: Int) -> Text {
  blocks = blocks_of([line])
  script(announce_near(blocks[0], frames_of(blocks)[0], at))
}

test "formatting by eye is silent, and repaired structure is announced" {
  blocks = blocks_of(["<b>Method</b>", "1. Mix", "- rye", "* salt", "2. Bake", "> Wait."])
  expect heard(blocks)
    == ["Method", "1. Mix", "dash, rye", "star, salt", "2. Bake", "greater than, Wait."]
  expect heard(repairs.repair(blocks, 0, 5)) == [
    "heading level 2, Method",
    "list with 2 items, 1, Mix",
    "list with 2 items, bullet, rye",
    "bullet, salt, out of list",
    "2, Bake, out of list",
    "block quote, Wait. out of block quote",
  ]
}

test "a link is announced once, however it's styled" {
  expect heard(blocks_of(["See <a href=/a>the <b>rye</b></a>. <img alt='A loaf'>"]))
    == ["See, link, the rye. graphic, A loaf"]
}

test "a link with a line break is announced once, and two that touch are announced twice" {
  expect heard(parsing.from_html("<a href=/a>dark<br>rye</a><a href=/a>loaf</a>"))
    == ["link, dark", "rye, link, loaf"]
}

test "near the cursor, just its sentence is heard" {
  line = "It rose. Look <a href=/a>here</a>! It fell."
  expect heard_near(line, 8) == "It rose."
  expect heard_near(line, 9) == "Look, link, here!"
  expect heard_near(line, 28) == "It fell."
  expect heard_near("", 0) == "blank"
}

test "a long sentence is cut to whole words round the cursor" {
  line = "<blockquote>One two three four five six seven eight nine ten eleven twelve thirteen."
  expect heard_near(line, 0) == "block quote, One two three four five six seven eight nine ten, …"
  expect heard_near(line, 72)
    == "block quote, …, six seven eight nine ten eleven twelve thirteen. out of block quote"
}

test "wherever the cursor is, something is heard" (line: Line) {
  block = drawn_blocks([line])[0]
  for at in 0..=block.letters.size { expect not announce_near(block, Frame {}, at).is_empty() }
}

test "a caption is announced once" {
  expect heard(parsing.from_html("<figure><img alt=Bay><figcaption>Mull<br>1990</figure>Rain."))
    == ["graphic, Bay", "caption, Mull", "1990", "Rain."]
}

const swirl = "<img src=swirl.png alt='' role=presentation>"

test "decoration is silent, but what holds it is still announced" {
  lines = [swirl, "Sea{swirl}side", "<a href=/a>{swirl}</a>", "<ul><li>{swirl}"]
  expect heard(blocks_of(lines.map(it => it[..])))
    == ["", "Seaside", "link", "list with 1 item, bullet, out of list"]
  expect lines.map(line => heard_near(line, 0))
    == ["blank", "Seaside", "link", "list with 1 item, bullet, out of list"]
}

test "a picture is opened as decoration only if it has both an empty alt and the role" {
  expect heard(blocks_of([
    "<img alt ROLE=None>",
    "<img alt=''>",
    "<img role=none>",
    "<img alt=Bay role=none>",
    "<img alt='' role=img>",
    "<svg alt='' role=none></svg>",
  ])) == ["", "graphic", "graphic", "graphic, Bay", "graphic", "graphic"]
}
