// Proposes better words to carry a link, from those that its sentence already has.
import ./links { Link }
import ./moves { can_move }
import ./post { Letter, Span, text_of, without_more }
import ./sentences
import ./words

const most_proposals = 2
const most_words = 6
const joining_words: List<Text> = ["of", "to", "for", "on", "about", "and", "a", "an", "the"]

pub data Proposal { span: Span, text: Text }

data Word { span: Span, text: Text, is_telling: Bool }

// The best spans for `link`, best first. None of them sounds like a link in `all` that leads
// somewhere else, so taking one doesn't raise another flag.
pub fn propose(letters: [Letter], link: Link, all: [Link]) -> List<Proposal> {
  // Every proposal gives the link a telling word that it didn't have.
  claim every proposal in result {
    any word in telling_words(letters, proposal.span) {
      not telling_words(letters, link.span).has(word)
    }
  }

  if link.is_embedded { return [] }
  taken = all.filter(it => it.destination != link.destination).map(it => words.as_heard(it.text))
  hints = words.split(link.destination).filter(word => not words.is_weak(word))
  sentence = words_in(letters, sentences.around(letters, link.span.from))
  had = telling_words(letters, link.span)

  var chosen = List<Proposal>()
  scored = phrases_in(letters, sentence).map(it => (score(it, link.span, hints), span_of(it)))
  for (_, span) in scored.sorted_by(it => -it.0) {
    text = links.wording(letters[span.from..span.to])
    if taken.has(words.as_heard(text)) or not can_move(letters, link.span, span) { continue }
    if chosen.any(it => it.span.overlaps(span)) { continue }
    if telling_words(letters, span).all(word => had.has(word)) { continue }
    if not makes_one_link(letters, link.span, span) { continue }
    chosen.push(Proposal { span, text })
    if chosen.size == most_proposals { break }
  }

  chosen
}

// Links that touch stay two, so words that are in both can't be proposed.
fn makes_one_link(letters: [Letter], from: Span, to: Span) -> Bool {
  moved = moves.move(letters, from, to)
  moved[to.from..to.to].all(it => it.shares_link(moved[to.from]))
}

// The words that aren't vague. A picture has those of its description, and an address has none.
fn telling_words(letters: [Letter], span: Span) -> List<Text> {
  written = words_in(letters, span).filter(it => it.is_telling).map(it => it.text)
  described = letters[span.from..span.to].filter_map(it => it.embed?.description)
  (written + described).flat_map(text => words.split(text)).filter(word => not words.is_weak(word))
}

fn span_of(phrase: [Word]) -> Span {
  Span { from: phrase[0].span.from, to: phrase[phrase.size - 1].span.to }
}

// The words between a sentence's spaces, without the punctuation at their ends.
fn words_in(letters: [Letter], sentence: Span) -> List<Word> {
  var found = List<Word>(), start = sentence.from
  for piece in letters[sentence.from..sentence.to].split_where(parts_words) {
    if word_in(piece, start) is some(word) { found.push(word) }
    start += piece.size + 1
  }

  found
}

fn parts_words(letter: Letter) -> Bool {
  letter.is_space() or letter.char == '—' or letter.embed is not none and not letter.is_more()
}

fn word_in(piece: [Letter], start: Int) -> Word? {
  first = try piece.find_where(it => it.is_in_word())
  last = try piece.find_last_where(it => it.is_in_word())
  text = text_of(without_more(piece[first..=last]))
  span = Span { from: start + first, to: start + last + 1 }
  Word { span, text: words.as_heard(text), is_telling: not words.is_vague(text) }
}

// Each stretch of words that begins and ends on a telling one, and crosses no punctuation.
fn phrases_in(letters: [Letter], sentence: [Word]) -> List<List<Word>> {
  var phrases = List<List<Word>>()
  for first in 0..sentence.size {
    if not sentence[first].is_telling { continue }
    for last in first..min(first + most_words, sentence.size) {
      if last > first and not follows_on(letters, sentence[last - 1], sentence[last]) { break }
      if sentence[last].is_telling { phrases.push(sentence[first..=last]) }
    }
  }

  phrases
}

fn follows_on(letters: [Letter], previous: Word, word: Word) -> Bool {
  letters[previous.span.to..word.span.from].all(it => it.is_space() or it.is_more())
    and (word.is_telling or joining_words.has(word.text))
}

// A good phrase shares words with the link or its address, says a lot, and is near the link.
fn score(phrase: [Word], link: Span, hints: [Text]) -> Int {
  span = span_of(phrase)
  telling = phrase.filter(word => word.is_telling)
  shared = hints.count(hint => telling.any(word => word.text.words().any(it => is_alike(it, hint))))
  letters_away = max(max(link.from - span.to, span.from - link.to), 0)
  includes_link = if span.overlaps(link) { 1 } else { 0 }
  40 * (shared + includes_link) + 14 * telling.size - 4 * phrase.size - letters_away
}

// "Starter" is like "starters".
fn is_alike(a: Str, b: Str) -> Bool {
  a == b or min(a.size, b.size) >= 4 and (a.starts_with(b) or b.starts_with(a))
}
