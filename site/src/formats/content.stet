// What parsing has to keep, said of the steps that go in and of the letters that come out. It's
// only for the claims of parser.stet.
import ../rules/characters { is_space }
import ../rules/post { Block, Embed, Letter, embed_char }
import ./steps { Step }

// What has to be kept of each letter that isn't a space.
pub spec data Content { char: Char, link: Text?, embed: Embed? = none }

pub spec fn content_of(letters: [Letter]) -> [Content] {
  letters.flat_map(it => unless_space(content_for(it.char, it.link?.destination, it.embed)))
}

// A "more" mark is nothing to follow, so its link doesn't matter.
pub spec fn content_for(char: Char, link: Text?, embed: Embed?) -> Content {
  Content { char, link: if embed?.kind == :more { none } else { link }, embed }
}

pub spec fn unless_space(content: Content) -> [Content] {
  if is_space(content.char) { [] } else { [content] }
}

// All that a blank line has to keep is its "more" marks.
pub proof fn blank_keeps_marks(letters: [Letter]) {
  require every it in letters { it.is_space() or it.is_more() }

  spec marks = letters.filter(it => it.is_more())
  claim content_of(marks) == content_of(letters)
  claim content_of(marks.map(it => it.unlinked())) == content_of(letters)

  if letters.size > 0 { blank_keeps_marks(letters[..letters.size - 1]) }
}

pub spec fn content_in(blocks: [Block]) -> [Content] {
  blocks.flat_map(block => content_of(block.letters))
}

pub spec fn given_by(steps: [Step]) -> [Content] {
  last = steps.last() else return []
  before = steps[..steps.size - 1]
  given_by(before) + match last {
    :text(text) => given_in(text.chars.remaining(), link_after(before))
    :quote_mark(char) => unless_space(Content { char, link: link_after(before) })
    :embed(embed) => [content_for(embed_char, link_after(before), embed)]
    else => []
  }
}

pub spec fn given_in(chars: [Char], link: Text?) -> [Content] {
  chars.flat_map(char => unless_space(Content { char, link }))
}

pub spec fn link_after(steps: [Step]) -> Text? {
  last = steps.last() else return none
  match last {
    :start(tag) if tag.name == "a" => tag.get("href")
    :end("a") => none
    else => link_after(steps[..steps.size - 1])
  }
}
