import ./formats/reading
import ./rules/post { Block }

// Makes one block of each line, which may have tags in it.
pub fn blocks_of(lines: [Str]) -> List<Block> {
  lines.map(
    line => reading.from_html("<div style='white-space: pre-wrap'>{line}").first() else Block {}
  )
}
