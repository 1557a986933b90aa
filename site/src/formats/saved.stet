// A post as it's kept in the browser. It's saved in runs, which take far less room than letters.
import json { Json }
import ./closing
import ./picture_tags { is_marked_decoration, tag_of }
import ../original/updating
import ../rules/counting { Counting }
import ../rules/lists
import ../rules/pictures { is_img }
import ../rules/post {
  Attribute, Block, Embed, Indent, Kind, Link, Origin, Post, Run, Style, runs_of,
}
import ../rules/ruby { Ruby }

// The first edition kept a countdown as lists of one item, and closed nothing inside a sealed
// label. The second took no picture for decoration. The third read some HTML otherwise, as
// updating.stet says.
const current_edition = 4

pub data SavedPost { title: Text, blocks: List<SavedBlock>, edition: Int = 1, source: Text? = none }
pub SavedPost is Json

// How an item counts is kept beside this, so that posts which were saved without it still open.
pub type SavedKind = paragraph | heading(rank: Int) | bullet | numbered(number: Int) | quote

pub data SavedBlock {
  kind: SavedKind,
  counting: Counting = Counting {},
  runs: List<SavedRun>,
  indent: Indent = 0,
  follows_break: Bool = false,
  is_left_alone: Bool = false,
  anchors: List<Text> = [],
  is_caption: Bool = false,
  origin: Origin? = none,
}

// A link is saved as three fields, since the first edition had only its destination.
pub data SavedRun {
  text: Text,
  style: Style = Style {},
  link: Text? = none,
  embed: Embed? = none,
  lang: Text? = none,
  link_attributes: List<Attribute> = [],
  link_number: Int = 0,
  is_from_q: Bool = false,
  ruby: Ruby? = none,
}

// A word with a reading takes two runs, and a browser has only so much room for a saved post.
SavedRun is Json { omits_defaults = true }

fn SavedRun.of(take run: Run) -> SavedRun {
  Run { text, style, link, embed, lang, is_from_q, ruby } = take run
  plain = SavedRun { text, style, embed, lang, is_from_q, ruby }
  Link { destination, attributes, number } = link else return plain
  SavedRun { ..plain, link: destination, link_attributes: attributes, link_number: number }
}

fn SavedRun.run(self) -> Run {
  SavedRun { text, style, link, embed, lang, link_attributes, link_number, is_from_q, ruby } = self
  whole = link.map(it => Link { destination: it, attributes: link_attributes, number: link_number })
  Run { text, style, link: whole, embed, lang, is_from_q, ruby }
}

pub fn SavedPost.of(post: Post) -> SavedPost {
  blocks = post.blocks.map(block => {
    Block {
      kind: whole,
      letters,
      indent,
      follows_break,
      is_left_alone,
      anchors,
      is_caption,
      origin,
    } = block

    (kind, counting) = taken_apart(whole)
    SavedBlock {
      kind,
      counting,
      runs: runs_of(letters).map(run => SavedRun.of(run)),
      indent,
      follows_break,
      is_left_alone,
      anchors,
      is_caption,
      origin,
    }
  })

  SavedPost { title: post.title, blocks, edition: current_edition, source: post.source }
}

pub fn SavedPost.post(self) -> Post {
  blocks = @blocks.map(saved => {
    SavedBlock {
      kind,
      counting,
      runs,
      indent,
      follows_break,
      is_left_alone,
      anchors,
      is_caption,
      origin,
    } = saved

    letters = runs.flat_map(it => it.run().letters())
    Block {
      kind: put_together(kind, counting),
      letters,
      indent,
      follows_break,
      is_left_alone,
      anchors,
      is_caption,
      origin,
    }
  })

  Post { title: @title, blocks, source: @source }
}

// Like `post`, but one that an earlier edition saved is brought up to date.
pub fn SavedPost.opened(self) -> Post {
  claim if @edition == current_edition { result == @post() }

  var saved = @post()
  if @edition >= current_edition { return saved }
  if @edition >= 3 { return updating.parsed_afresh(saved) }
  if @edition < 2 { saved.blocks = lists.with_countdowns(saved.blocks) }
  for edit block in saved.blocks {
    for edit letter in block.letters {
      if edit letter.embed is some(embed) {
        if @edition < 2 {
          embed.source = closing.with_links_closed(closing.with_comments_closed(embed.source))
        }

        embed.is_decoration = is_img(embed) and is_marked_decoration(tag_of(embed.source))
      }
    }
  }

  updating.parsed_afresh(saved)
}

fn taken_apart(kind: Kind) -> (SavedKind, Counting) {
  match kind {
    :paragraph => (:paragraph, Counting {})
    :heading(rank) => (:heading(rank), Counting {})
    :bullet => (:bullet, Counting {})
    :numbered(number, counting) => (:numbered(number), counting)
    :quote => (:quote, Counting {})
  }
}

fn put_together(kind: SavedKind, counting: Counting) -> Kind {
  match kind {
    :paragraph => :paragraph
    :heading(rank) => :heading(rank)
    :bullet => :bullet
    :numbered(number) => :numbered(number, counting)
    :quote => :quote
  }
}

pub proof fn saving_loses_nothing(post: Post) {
  claim SavedPost.of(post).post() == post and SavedPost.of(post).edition == current_edition
}

test "a saved post reads back the same" (post: Post) {
  expect json.decode<SavedPost>(json.encode(SavedPost.of(post))).opened() == post
}

test "a countdown that the first edition saved opens as one" {
  items =
    [3, 2, 1, 1, 2].map(number => `{"kind":{"numbered":` + "{number}" + `},"runs":[{"text":"x"}]}`)
  opened = json.decode<SavedPost>(`{"title":"","blocks":[` + items.join(",") + "]}").opened()
  (down, up) = (Counting { is_reversed: true }, Counting {})
  expect opened.blocks.map(it => it.kind) == [
    :numbered(3, down),
    :numbered(2, down),
    :numbered(1, down),
    :numbered(1, up),
    :numbered(2, up),
  ]
}

test "a link that the first edition left open is closed" {
  run = `{"text":"\ufffc","embed":{"kind":"listing","description":"","source":"<pre><a href=/x>code</pre>"}}`
  saved = `{"title":"","blocks":[{"kind":"paragraph","runs":[` + run + "]}]}"
  expect json.decode<SavedPost>(saved).opened().blocks[0].letters[0].embed?.source
    == "<pre><a href=/x>code</a></pre>"
}

test "a picture that the second edition saved is decoration if its tag says so" {
  runs = ["<img alt role=none>", "<img alt>"].map(
    tag => `{"text":"\ufffc","embed":{"kind":"picture","description":"","source":"` + tag + `"}}`
  )
  saved = `{"title":"","edition":2,"blocks":[{"kind":"paragraph","runs":[` + runs.join(",") + "]}]}"
  expect json.decode<SavedPost>(saved).opened().blocks[0].letters.map(it => it.is_decoration())
    == [true, false]
}

test "a plain run is saved as little more than its words" {
  expect json.encode(SavedRun.of(Run { text: "rye" })).size < 30
}
