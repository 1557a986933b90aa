// The post that a first visit opens with. All of its structure is by eye.
import ./formats/parsing
import ./rules/post { Post }

const source: Str = embed "sample.html"

pub fn sample_post() -> Post {
  Post { title: "The rye loaf that finally rose", blocks: parsing.from_html(source) }
}
