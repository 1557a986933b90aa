import ./formats/parsing
import ./formats/source { Source }
import ./rules/post { Block, Post }

// An ordinary sentence, to stand beside the line that a test is about.
pub const shore = "We walked along the shore for an hour."
pub const shore_html = "<p>{shore}</p>"

pub fn parsed_post(text: Str) -> Post { parsing.post_from(Source.of(text)) }

// Makes one block of each line, which may have tags in it.
pub fn blocks_of(lines: [Str]) -> List<Block> {
  lines.map(
    line => parsing.from_html("<div style='white-space: pre-wrap'>{line}").first() else Block {}
  )
}

// The kinds of line that generated posts are made of.
pub table Line | source: Str {
  prose        | "It took <i>three</i> goes & a lot of <b>rye</b>."
  unfinished   | "I bought it from"
  carried_on   | "and it was good."
  blank        | ""
  bold         | "<b>The dough</b>"
  large        | "<font size=5>The oven</font>"
  underlined   | "<u>By hand</u>"
  day          | "Day 1"
  heading      | "<h4>Notes</h4>"
  dash         | "- <a href=/rye>rye</a> 🍞"
  inner_dash   | "    * <a href=/spelt>rye</a>"
  first_step   | "1. Mix"
  second_step  | "2) Bake"
  item         | "<ul><li>salt"
  quoted       | "<i>“Wait.”</i>"
  vague        | "The ferry times are <a href=/ferry>here</a>."
  picture      | "<a href=/big><img alt='A loaf'></a>"
}

pub fn drawn_blocks(lines: [Line]) -> List<Block> { blocks_of(lines.map(line => line.source)) }
