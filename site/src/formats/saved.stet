// A post as it's kept in the browser. It's saved in runs, which take far less room than letters.
import json { Json }
import ../rules/counting { Counting }
import ../rules/post { Block, Indent, Kind, Post, Run, runs_of }

pub data SavedPost { title: Text, blocks: List<SavedBlock> }
pub SavedPost is Json

// How an item counts is kept beside this, so that posts which were saved without it still open.
pub type SavedKind = paragraph | heading(rank: Int) | bullet | numbered(number: Int) | quote

pub data SavedBlock {
  kind: SavedKind,
  counting: Counting = Counting {},
  runs: List<Run>,
  indent: Indent = 0,
  follows_break: Bool = false,
  is_left_alone: Bool = false,
  anchors: List<Text> = [],
}

pub fn SavedPost.of(post: Post) -> SavedPost {
  blocks = post.blocks.map(block => {
    Block { kind: whole, letters, indent, follows_break, is_left_alone, anchors } = block
    (kind, counting) = taken_apart(whole)
    SavedBlock {
      kind,
      counting,
      runs: runs_of(letters),
      indent,
      follows_break,
      is_left_alone,
      anchors,
    }
  })

  SavedPost { title: post.title, blocks }
}

pub fn SavedPost.post(self) -> Post {
  blocks = @blocks.map(saved => {
    SavedBlock { kind, counting, runs, indent, follows_break, is_left_alone, anchors } = saved
    letters = runs.flat_map(run => run.letters())
    Block {
      kind: put_together(kind, counting),
      letters,
      indent,
      follows_break,
      is_left_alone,
      anchors,
    }
  })

  Post { title: @title, blocks }
}

fn taken_apart(kind: Kind) -> (SavedKind, Counting) {
  match kind {
    :paragraph => (:paragraph, Counting {})
    :heading(rank) => (:heading(rank), Counting {})
    :bullet => (:bullet, Counting {})
    :numbered(number, counting) => (:numbered(number), counting)
    :quote => (:quote, Counting {})
  }
}

fn put_together(kind: SavedKind, counting: Counting) -> Kind {
  match kind {
    :paragraph => :paragraph
    :heading(rank) => :heading(rank)
    :bullet => :bullet
    :numbered(number) => :numbered(number, counting)
    :quote => :quote
  }
}

pub proof fn saving_loses_nothing(post: Post) { claim SavedPost.of(post).post() == post }

test "a saved post reads back the same" (post: Post) {
  expect json.decode<SavedPost>(json.encode(SavedPost.of(post))).post() == post
}
