// A <ruby>'s reading is above its word, and isn't more of the line. So it's taken out of the text,
// and given as a step before that word.
import html { Tag, Token }
import ./context { is_block_tag, is_empty_element }
import ../rules/post { Span }
import ./steps { Cutting, Step }

// The word begins at the step `from`. `latest` is where the reading before it was put.
data OpenRuby { from: Int, latest: Int? = none }

pub fn lift_out(take cutting: Cutting) -> Cutting {
  if not cutting.steps.any(it => it is :start(tag) and tag.name == "ruby") { return cutting }
  var lifted = Cutting { steps: [], spans: [], comments: cutting.comments }
  var ruby: OpenRuby? = none, depth = 0, at = 0
  while at < cutting.steps.size {
    (step, span) = (cutting.steps[at], cutting.spans[at])
    if step is :start(tag) and tag.name is "rt" | "rp" and edit ruby is some(open) {
      end = at + size_of(tag.name, cutting.steps[at..])
      text: Text? = if tag.name == "rp" { "" } else { plain_text_of(cutting.steps[at..end]) }
      whole = Span { ..span, to: cutting.spans[end - 1].to }
      if text is some(reading) and lift(edit lifted, edit open, reading, whole, tag.name == "rt") {
        at = end
        continue
      }
    }

    lifted.add(step, span)
    at += 1
    if step is :start(tag) and tag.name == "ruby" {
      (ruby, depth) = (OpenRuby { from: lifted.steps.size }, depth + 1)
    } else if step is :end("ruby") and depth > 1 {
      depth -= 1
    } else if step is :end("ruby") or is_block_edge(step) {
      (ruby, depth) = (none, 0)
    }
  }

  lifted
}

// Returns false if there's no word for it to go with. An <rp> has no reading, and ends no word. A
// word's second reading is added to its first.
fn lift(
  edit lifted: Cutting,
  edit ruby: OpenRuby,
  reading: Str,
  span: Span,
  ends_word: Bool,
) -> Bool {
  has_word = lifted.steps[ruby.from..].any(it => it.is_shown())
  if not has_word and ruby.latest is none { return false }
  lifted.add(:reading_end, span)
  if has_word and ends_word {
    lifted.insert(ruby.from, :reading(reading), span)
    ruby.latest = ruby.from
  } else if ruby.latest is some(latest) and lifted.steps[latest] is :reading(first) {
    lifted.steps[latest] = :reading("{first} {reading}".trim())
  }

  if ends_word or not has_word { ruby.from = lifted.steps.size }
  true
}

// How many steps an <rt> or an <rp> takes, from its start tag. Its end tag may be left out.
fn size_of(name: Str, steps: [Step]) -> Int {
  var depth = 0
  for at in 1..steps.size {
    match steps[at] {
      :end(ended) if ended == name => return at + 1
      :start(tag) if ends_reading(tag.name) => return at
      :end(ended) if ends_reading(ended) or depth == 0 => return at
      :start(tag) if not is_empty_element(tag) => depth += 1
      :end(_) => depth -= 1
      else => {}
    }
  }

  steps.size
}

// Whether a tag with this name, of either kind, ends an <rt> or an <rp> that's open.
fn ends_reading(name: Str) -> Bool {
  name is "ruby" | "rb" | "rt" | "rtc" | "rp" or is_block_tag(name)
}

// For HTML that's gone through a token at a time.
pub fn is_in_reading_after(token: Token, was_in_one: Bool) -> Bool {
  match token {
    :start(tag) if ends_reading(tag.name) => tag.name is "rt" | "rp"
    :end(name) if ends_reading(name) => false
    else => was_in_one
  }
}

fn is_block_edge(step: Step) -> Bool {
  step is :start(Tag { name, .. }) | :end(name) and is_block_tag(name)
}

// A reading can't keep a link or a picture, so one that has either stays in the line.
fn plain_text_of(steps: [Step]) -> Text? {
  var text = ""
  for step in steps {
    match step {
      :text(words) => text.add(words)
      :start(tag) if tag.name == "br" => text.add(" ")
      :start(tag) if tag.get("href") is not none => return none
      :embed(_) => return none
      else => {}
    }
  }

  text.words().list().join(" ")
}
