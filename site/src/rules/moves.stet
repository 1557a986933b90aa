// Moves a link to other words. Choosing the words is guesswork, so that's kept in proposals.stet,
// and this is proved to do no harm whatever it's asked.
import ./post { Letter, Link, Span }
import ./sentences

// Whether `from` has one destination, and `to` is part of its sentence that no other link has.
pub fn can_move(letters: [Letter], from: Span, to: Span) -> Bool {
  if not (0 <= from.from < from.to <= letters.size) { return false }
  destination = letters[from.from].link?.destination else return false
  sentence = sentences.around(letters, from.from)
  sentence.from <= to.from < to.to <= sentence.to
    and letters[from.from..from.to].all(it => it.link?.destination == destination)
    and letters[to.from..to.to].all(it => it.link is none or it.link?.destination == destination)
}

// When a link moves within one of its lines, this takes it off another.
pub fn without_link(letters: [Letter], span: Span) -> List<Letter> {
  claim result.size == letters.size
  claim every i, letter in letters {
    result[i] == if span.has(i) { letter.unlinked() } else { letter }
  }

  List.filled_by(letters.size, i => if span.has(i) { letters[i].unlinked() } else { letters[i] })
}

// Takes a link off the span `from` and puts it on `to`. If it can't, nothing changes.
pub fn move(letters: [Letter], from: Span, to: Span) -> List<Letter> {
  // Not a word changes, or the way that it looks.
  claim result.size == letters.size
  claim every i in 0..letters.size { result[i] == Letter { ..letters[i], link: result[i].link } }

  // Other links stay as they were, and no destination is lost or made up.
  claim every i in 0..letters.size {
    if letters[i].link is not none and not from.has(i) { result[i] == letters[i] }
  }

  claim every it in letters {
    it.link is none or any kept in result { kept.link?.destination == it.link?.destination }
  }

  claim every it in result {
    it.link is none or any had in letters { had.link?.destination == it.link?.destination }
  }

  // Only words of the same sentence become a link.
  claim every i in 0..letters.size {
    if letters[i].link is none and result[i].link is not none {
      sentences.around(letters, from.from).has(i)
    }
  }

  // The link takes all its attributes along.
  claim if can_move(letters, from, to) {
    every i in to.from..to.to {
      result[i].link?.destination == letters[from.from].link?.destination
        and result[i].link?.attributes
          == letters[if letters[i].link is none { from.from } else { i }].link?.attributes
    }
  }

  // The vague words stop being a link.
  claim if can_move(letters, from, to) {
    every i in from.from..from.to { to.has(i) or result[i].link is none }
  }

  if not can_move(letters, from, to) { return letters }

  // If some of the words lead there already, the rest join their link.
  moved = letters[from.from].link else panic("it can move")
  joined = letters[to.from..to.to].first_where(it => it.link is not none)?.link else moved
  link = Link { ..moved, number: joined.number }
  List.filled_by(letters.size, i => {
    if to.has(i) and letters[i].link is not none { return letters[i] }
    if to.has(i) { return Letter { ..letters[i], link } }
    if from.has(i) { letters[i].unlinked() } else { letters[i] }
  })
}
