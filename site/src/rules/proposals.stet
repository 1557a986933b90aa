// Proposes better words to carry a link, from those that its sentence already has.
import ./links { WholeLink }
import ./moves { can_move }
import ./post { Block, Letter, Span, text_of, without_more }
import ./ruby
import ./sentences
import ./words

const most_proposals = 2
const most_words = 6
const joining_words: List<Text> = ["of", "to", "for", "on", "about", "and", "a", "an", "the"]

pub data Proposal { block: Int, span: Span, text: Text }

data Word { span: Span, text: Text, is_telling: Bool }

// The best spans for `link`, best first. None of them sounds like a link in `all` that leads
// somewhere else, so taking one doesn't raise another flag.
pub fn propose(blocks: [Block], link: WholeLink, all: [WholeLink]) -> List<Proposal> {
  // Every proposal gives the link a telling word that it didn't have.
  claim every proposal in result {
    any word in telling_words(blocks[proposal.block].letters, proposal.span) {
      not words_told_by(link, blocks).has(word)
    }
  }

  if link.is_embedded { return [] }
  taken = all.filter(it => it.destination != link.destination).map(it => words.as_heard(it.text))
  hints = words.split(link.destination).filter(word => not words.is_weak(word))
  had = words_told_by(link, blocks)

  var chosen = List<Proposal>()
  for (_, block, span) in candidates(blocks, link, hints).sorted_by(it => -it.0) {
    (letters, part) = (blocks[block].letters[..], link.span_in(block))
    text = links.wording(letters[span.from..span.to])
    if taken.has(words.as_heard(text)) or not can_move(letters, part, span) { continue }
    if chosen.any(it => it.block == block and it.span.overlaps(span)) { continue }
    if telling_words(letters, span).all(word => had.has(word)) { continue }
    if not makes_one_link(letters, part, span) { continue }
    chosen.push(Proposal { block, span, text })
    if chosen.size == most_proposals { break }
  }

  chosen
}

// The phrases of the link's sentence in each of its lines, as their scores, lines and spans.
fn candidates(blocks: [Block], link: WholeLink, hints: [Text]) -> List<(Int, Int, Span)> {
  var found = List<(Int, Int, Span)>()
  for block in link.block..=link.last_block() {
    (letters, part) = (blocks[block].letters[..], link.span_in(block))
    for phrase in phrases_in(letters, words_in(letters, sentences.around(letters, part.from))) {
      found.push((score(phrase, part, hints), block, ruby.widened(letters, span_of(phrase))))
    }
  }

  found
}

fn words_told_by(link: WholeLink, blocks: [Block]) -> List<Text> {
  var found = List<Text>()
  for block in link.block..=link.last_block() {
    found.append(telling_words(blocks[block].letters, link.span_in(block)))
  }

  found
}

// Links that touch stay two, so words that are in both can't be proposed.
fn makes_one_link(letters: [Letter], from: Span, to: Span) -> Bool {
  moved = moves.move(letters, from, to)
  moved[to.from..to.to].all(it => it.shares_link(moved[to.from]))
}

// The words that aren't vague. A picture has those of its description, and an address has none.
fn telling_words(letters: [Letter], span: Span) -> List<Text> {
  written = words_in(letters, span).filter(it => it.is_telling).map(it => it.text)
  described = letters[span.from..span.to].filter_map(it => it.embed?.description)
  (written + described).flat_map(text => words.split(text)).filter(word => not words.is_weak(word))
}

fn span_of(phrase: [Word]) -> Span {
  Span { from: phrase[0].span.from, to: phrase[phrase.size - 1].span.to }
}

// The words between a sentence's spaces, without the punctuation at their ends.
fn words_in(letters: [Letter], sentence: Span) -> List<Word> {
  var found = List<Word>(), start = sentence.from
  for piece in letters[sentence.from..sentence.to].split_where(parts_words) {
    if word_in(piece, start) is some(word) { found.push(word) }
    start += piece.size + 1
  }

  found
}

fn parts_words(letter: Letter) -> Bool {
  letter.is_space() or letter.char == '—' or letter.embed is not none and not letter.is_more()
}

fn word_in(piece: [Letter], start: Int) -> Word? {
  first = try piece.find_where(it => it.is_in_word())
  last = try piece.find_last_where(it => it.is_in_word())
  text = text_of(without_more(piece[first..=last]))
  span = Span { from: start + first, to: start + last + 1 }
  Word { span, text: words.as_heard(text), is_telling: not words.is_vague(text) }
}

// Each stretch of words that begins and ends on a telling one, and crosses no punctuation.
fn phrases_in(letters: [Letter], sentence: [Word]) -> List<List<Word>> {
  var phrases = List<List<Word>>()
  for first in 0..sentence.size {
    if not sentence[first].is_telling { continue }
    for last in first..min(first + most_words, sentence.size) {
      if last > first and not follows_on(letters, sentence[last - 1], sentence[last]) { break }
      if sentence[last].is_telling { phrases.push(sentence[first..=last]) }
    }
  }

  phrases
}

fn follows_on(letters: [Letter], previous: Word, word: Word) -> Bool {
  letters[previous.span.to..word.span.from].all(it => it.is_space() or it.is_more())
    and (word.is_telling or joining_words.has(word.text))
}

// A good phrase shares words with the link or its address, says a lot, and is near the link.
fn score(phrase: [Word], link: Span, hints: [Text]) -> Int {
  span = span_of(phrase)
  telling = phrase.filter(word => word.is_telling)
  shared = hints.count(hint => telling.any(word => word.text.words().any(it => is_alike(it, hint))))
  letters_away = max(max(link.from - span.to, span.from - link.to), 0)
  includes_link = if span.overlaps(link) { 1 } else { 0 }
  40 * (shared + includes_link) + 14 * telling.size - 4 * phrase.size - letters_away
}

// "Starter" is like "starters".
fn is_alike(a: Str, b: Str) -> Bool {
  a == b or min(a.size, b.size) >= 4 and (a.starts_with(b) or b.starts_with(a))
}
