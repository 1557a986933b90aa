// A browser draws quotation marks round a <q>. They're wording, so they're read as letters, which
// outlast the tag.
import html/appearance { StyleSheet }
import ./context { is_empty_element }
import ./hiding { Hiding }
import ../rules/post { Span }
import ./steps { Cutting }

// These are Chromium's: an outer pair, and then the pair for any quotation inside that.
table marks_for(lang: Str) -> Str? {
  "am" or "fa" or "fr-ch"                      => "«»‹›"
  "ar" or "ur"                                 => "”“’‘"
  "bg" or "lt"                                 => "„“„“"
  "ca" or "el" or "it" or "pt-pt"              => "«»“”"
  "cs" or "de" or "et" or "hr" or "sk" or "sl" => "„“‚‘"
  "fi" or "he" or "sv"                         => "””’’"
  "fr"                                         => "«»«»"
  "hu"                                         => "„”»«"
  "ja" or "zh-hant"                            => "「」『』"
  "nb" or "nn" or "no"                         => "«»‘’"
  "nl"                                         => "‘’‘’"
  "pl" or "ro"                                 => "„”«»"
  "ru" or "uk"                                 => "«»„“"
  "sr"                                         => "„”’’"
  else                                         => none
}

fn marks_in(lang: Str) -> List<Char> {
  parts = lang.split('-').list()
  (marks_for(parts.first_items(2).join("-")) else marks_for(parts[0]) else "“”‘’").char_list()
}

data OpenElement { lang: Text, closing_mark: Char? }

pub fn with_marks(take cutting: Cutting) -> Cutting {
  if not cutting.steps.any(it => it is :start(tag) and tag.name == "q") { return cutting }
  var marked = Cutting { steps: [], spans: [], comments: cutting.comments }
  var open = List<OpenElement>(), nesting = Hiding()
  for at, step in cutting.steps {
    span = cutting.spans[at]
    token = step.token()
    if token is some(known) { _ = nesting.hides(known, StyleSheet()) }
    opened = if token is some(:start(tag)) and not is_empty_element(tag) { some(tag) } else { none }

    ended = open.split_off(nesting.depth() - if opened is none { 0 } else { 1 })
    close(edit marked, ended, if step is :end("q") { some(span) } else { none })
    marked.add(step, span)

    tag = opened else continue
    outer = open.last()?.lang else ""
    var closing_mark: Char? = none
    if tag.name == "q" {
      first = if open.any(it => it.closing_mark is not none) { 2 } else { 0 }
      marks = marks_in(outer.lower_ascii())
      marked.add(:quote_mark(marks[first]), span)
      closing_mark = marks[first + 1]
    }

    open.push(OpenElement { lang: tag.get("lang") else outer, closing_mark })
  }

  close(edit marked, open, none)
  marked
}

// With no end tag to come from, a mark follows the last words, and shares their bytes.
fn close(edit marked: Cutting, ended: [OpenElement], end_tag: Span?) {
  for element in reverse ended {
    mark = element.closing_mark else continue
    if end_tag is some(span) {
      marked.add(:quote_mark(mark), span)
    } else {
      last = marked.steps.find_last_where(it => it.is_shown()) else panic("it has an opening mark")
      marked.insert(last + 1, :quote_mark(mark), marked.spans[last])
    }
  }
}
