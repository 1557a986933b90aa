// A post as it's kept in the browser. It's saved in runs, which take far less room than letters.
import json { Json }
import ../rules/post { Block, Indent, Kind, Post, Run, runs_of }

pub data SavedPost { title: Text, blocks: List<SavedBlock> }
pub SavedPost is Json

pub data SavedBlock {
  kind: Kind,
  runs: List<Run>,
  indent: Indent = 0,
  follows_break: Bool = false,
  is_left_alone: Bool = false,
  anchors: List<Text> = [],
}

pub fn SavedPost.of(post: Post) -> SavedPost {
  blocks = post.blocks.map(block => {
    Block { kind, letters, indent, follows_break, is_left_alone, anchors } = block
    SavedBlock { kind, runs: runs_of(letters), indent, follows_break, is_left_alone, anchors }
  })

  SavedPost { title: post.title, blocks }
}

pub fn SavedPost.post(self) -> Post {
  blocks = @blocks.map(saved => {
    SavedBlock { kind, runs, indent, follows_break, is_left_alone, anchors } = saved
    letters = runs.flat_map(run => run.letters())
    Block { kind, letters, indent, follows_break, is_left_alone, anchors }
  })

  Post { title: @title, blocks }
}

pub proof fn saving_loses_nothing(post: Post) { claim SavedPost.of(post).post() == post }

test "a saved post reads back the same" (post: Post) {
  expect json.decode<SavedPost>(json.encode(SavedPost.of(post))).post() == post
}
