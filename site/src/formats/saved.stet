// A post as it's kept in the browser. It's saved in runs, which take far less room than letters.
import json { Json }
import ../original/updating
import ../rules/counting { Counting }
import ../rules/post {
  Attribute, Block, Embed, Indent, Kind, Letter, Link, Origin, Post, Run, Style, runs_of,
}
import ../rules/ruby { Ruby }

// updating.stet says what each earlier edition did otherwise.
const current_edition = 4

pub data SavedPost { title: Text, blocks: List<SavedBlock>, edition: Int = 1, source: Text? = none }
pub SavedPost is Json

// How an item counts is kept beside this, so that posts which were saved without it still open.
pub type SavedKind = paragraph | heading(rank: Int) | bullet | numbered(number: Int) | quote

pub data SavedBlock {
  kind: SavedKind,
  counting: Counting = Counting {},
  runs: List<SavedRun>,
  indent: Indent = 0,
  follows_break: Bool = false,
  is_left_alone: Bool = false,
  anchors: List<Text> = [],
  is_caption: Bool = false,
  origin: Origin? = none,
}

// A link is saved as three fields, since the first edition had only its destination.
pub data SavedRun {
  text: Text,
  style: Style = Style {},
  link: Text? = none,
  embed: Embed? = none,
  lang: Text? = none,
  link_attributes: List<Attribute> = [],
  link_number: Int = 0,
  is_from_q: Bool = false,
  ruby: Ruby? = none,
}

// A word with a reading takes two runs, and a browser has only so much room for a saved post.
SavedRun is Json { omits_defaults = true }

fn SavedRun.of(take run: Run) -> SavedRun {
  claim result.run() == run

  Run { text, style, link, embed, lang, is_from_q, ruby } = take run
  plain = SavedRun { text, style, embed, lang, is_from_q, ruby }
  Link { destination, attributes, number } = link else return plain
  SavedRun { ..plain, link: destination, link_attributes: attributes, link_number: number }
}

fn SavedRun.run(self) -> Run {
  SavedRun { text, style, link, embed, lang, link_attributes, link_number, is_from_q, ruby } = self
  whole = link.map(it => Link { destination: it, attributes: link_attributes, number: link_number })
  Run { text, style, link: whole, embed, lang, is_from_q, ruby }
}

spec fn spelled_out(runs: [SavedRun]) -> [Letter] { runs.flat_map(it => it.run().spelled_out()) }

fn packed(take runs: List<Run>) -> List<SavedRun> {
  claim spelled_out(result) == (old runs).flat_map(run => run.spelled_out())

  var saved = List<SavedRun>()
  for at, run in take runs {
    invariant spelled_out(saved) == (old runs)[..at].flat_map(it => it.spelled_out())

    saved.push(SavedRun.of(run))
  }

  saved
}

fn unpacked(runs: [SavedRun]) -> List<Letter> {
  claim result == spelled_out(runs)

  runs.flat_map(it => it.run().letters())
}

pub fn SavedPost.of(post: Post) -> SavedPost {
  blocks = post.blocks.map(block => {
    Block {
      kind: whole,
      letters,
      indent,
      follows_break,
      is_left_alone,
      anchors,
      is_caption,
      origin,
    } = block

    (kind, counting) = taken_apart(whole)
    SavedBlock {
      kind,
      counting,
      runs: packed(runs_of(letters)),
      indent,
      follows_break,
      is_left_alone,
      anchors,
      is_caption,
      origin,
    }
  })

  SavedPost { title: post.title, blocks, edition: current_edition, source: post.source }
}

pub fn SavedPost.post(self) -> Post {
  blocks = @blocks.map(saved => {
    SavedBlock {
      kind,
      counting,
      runs,
      indent,
      follows_break,
      is_left_alone,
      anchors,
      is_caption,
      origin,
    } = saved

    Block {
      kind: put_together(kind, counting),
      letters: unpacked(runs),
      indent,
      follows_break,
      is_left_alone,
      anchors,
      is_caption,
      origin,
    }
  })

  Post { title: @title, blocks, source: @source }
}

// Like `post`, but one that an earlier edition saved is brought up to date.
pub fn SavedPost.opened(self) -> Post {
  claim if @edition == current_edition { result == @post() }

  if @edition >= current_edition { @post() } else { updating.up_to_date(@post(), @edition) }
}

fn taken_apart(kind: Kind) -> (SavedKind, Counting) {
  match kind {
    :paragraph => (:paragraph, Counting {})
    :heading(rank) => (:heading(rank), Counting {})
    :bullet => (:bullet, Counting {})
    :numbered(number, counting) => (:numbered(number), counting)
    :quote => (:quote, Counting {})
  }
}

fn put_together(kind: SavedKind, counting: Counting) -> Kind {
  match kind {
    :paragraph => :paragraph
    :heading(rank) => :heading(rank)
    :bullet => :bullet
    :numbered(number) => :numbered(number, counting)
    :quote => :quote
  }
}

pub proof fn saving_loses_nothing(post: Post) {
  claim SavedPost.of(post).post() == post and SavedPost.of(post).edition == current_edition
}

test "a saved post reads back the same" (post: Post) {
  expect json.decode<SavedPost>(json.encode(SavedPost.of(post))).opened() == post
}

test "a plain run is saved as little more than its words" {
  expect json.encode(SavedRun.of(Run { text: "rye" })).size < 30
}
