import ../rules/post { Block, Letter, Link, Run, Style, begins_in_link, goes_on_in_link }
import ../rules/ruby { Ruby }
import ./selection { Point, Selection }

// What the next letter that's typed will be given.
pub data Pen { style: Style = Style {}, link: Link? = none, lang: Text? = none, ruby: Ruby? = none }

pub fn Pen.write(self, text: Str) -> List<Letter> {
  Run { text, style: @style, link: @link, lang: @lang, ruby: @ruby }.letters()
}

// Typing inside or over a link continues it, and typing just after one doesn't. So it is with a
// phrase in another language, unless that's the whole line.
pub fn Pen.at(blocks: [Block], selection: Selection) -> Pen {
  (start, end) = (selection.start(), selection.end())
  next: read Letter? = blocks[start.block].letters.get(start.offset)
  previous: read Letter? = blocks[end.block].letters.get(end.offset - 1)
  model = (if start == end and previous is not none { previous } else { next }) else return Pen {}
  is_in_link = if start == end {
    is_inside_link(blocks, start)
  } else {
    previous?.link?.destination == next?.link?.destination
  }

  keeps_lang = start != end
    or previous?.lang == next?.lang
    or blocks[start.block].letters.all(it => it.lang == model.lang)
  Pen {
    style: model.style,
    link: if is_in_link { model.link } else { none },
    lang: if keeps_lang { model.lang } else { none },
    ruby: if ruby.goes_on_in_word(blocks[start.block].letters, start.offset) {
      next?.ruby
    } else {
      none
    },
  }
}

fn is_inside_link(blocks: [Block], at: Point) -> Bool {
  letters = blocks[at.block].letters
  goes_on_in_link(letters, at.offset)
    or at.offset == 0 and begins_in_link(blocks, at.block)
    or at.offset == letters.size and begins_in_link(blocks, at.block + 1)
}
