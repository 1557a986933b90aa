// Keeps the editable element in step with the post, and converts between their positions.
import browser
import ../editing/selection as places
import ./painting { Line }

var painted = List<Line>()
var is_as_painted = true

fn root() -> HTMLElement { document.element("div#post") }

fn text_in(node: Node) -> Text { node.text_content else "" }

// Redraws only the lines between the first and the last that have changed.
pub fn show(lines: [Line]) {
  preview(none)
  if not @is_as_painted {
    root().replace_children()
    (@painted, @is_as_painted) = ([], true)
  }

  same_before = lines.common_prefix(@painted).size
  same_after = lines[same_before..].common_suffix(@painted[same_before..]).size
  elements = root().children
  for stale in elements[same_before..elements.size - same_after] { stale.remove() }

  next = root().child_nodes.get(same_before)
  for line in lines[same_before..lines.size - same_after] {
    _ = root().insert_before(painting.element_for(line), next)
  }

  // The lines after these only change rows if there are now more or fewer.
  last_moved = if lines.size == @painted.size { lines.size - same_after } else { lines.size }
  for at, element in root().children[same_before..last_moved] {
    if element.as<HTMLElement>() is some(line) {
      line.style.set_property("grid-row", "{row_of(same_before + at)}")
    }
  }

  @painted = lines
}

// The browser has changed the elements itself, so the next `show` redraws them all.
pub fn distrust() { @is_as_painted = false }

pub fn read_lines() -> List<Text> { root().child_nodes.map(line => text_in(line)) }

// The post and its margin share one grid. The odd rows are for the notes, on a narrow screen.
pub fn row_of(block: Int) -> Int { 2 * block + 2 }

// Tints some letters without redrawing them, which would disturb the cursor.
pub fn preview(selection: places.Selection?) {
  if not window.supports("Highlight") { return }
  wanted = selection else return CSS.highlights.delete("preview")
  (start, end) = (node_at(wanted.start()), node_at(wanted.end()))
  range = Range()
  range.set_start(start.0, start.1)
  range.set_end(end.0, end.1)
  CSS.highlights.set("preview", Highlight(range))
}

// Does nothing unless all of the browser's selection is in the post.
pub fn read_selection() -> places.Selection? {
  shown = try document.get_selection()
  places.Selection {
    anchor: try point_at(try shown.anchor_node, shown.anchor_offset),
    focus: try point_at(try shown.focus_node, shown.focus_offset),
  }
}

// The place of the label that's at a node, if one is.
pub fn label_at(node: Node) -> places.Point? {
  if (try node.as<HTMLElement>()).has_attribute("data-embed") { point_at(node, 0) } else { none }
}

// The browser tints no label that's selected, since its words are drawn by the style sheet.
pub fn mark_selected_labels() {
  for label in root().query_selector_all(".selected") { label.class_list.remove("selected") }
  shown = document.get_selection() else return
  if shown.is_collapsed { return }
  for label in root().query_selector_all("[data-embed]") {
    if shown.contains_node(label) { label.class_list.add("selected") }
  }
}

pub fn read_range(range: StaticRange) -> places.Selection? {
  places.Selection {
    anchor: try point_at(range.start_container, range.start_offset),
    focus: try point_at(range.end_container, range.end_offset),
  }
}

fn point_at(node: Node, offset: Int) -> places.Point? {
  lines = root().child_nodes
  if node.is_same_node(root()) {
    if offset < lines.size { return places.Point { block: offset } }
    return places.Point { block: lines.size - 1, offset: text_in(try lines.last()).char_count() }
  }

  block = try lines.find_where(line => line.contains(node))
  before = Range()
  before.set_start(lines[block], 0)
  before.set_end(node, offset)
  places.Point { block, offset: before.to_string().char_count() }
}

pub fn has_focus() -> Bool { root().is_same_node(document.active_element) }

// Gives the post the focus, with this selection, and scrolls to it.
pub fn place_cursor(selection: places.Selection) {
  shown = document.get_selection() else return
  (anchor, focus) = (node_at(selection.anchor), node_at(selection.focus))
  root().focus(prevent_scroll: true)
  shown.set_base_and_extent(anchor.0, anchor.1, focus.0, focus.1)
  scroll_to(selection.focus)
}

fn node_at(point: places.Point) -> (Node, Int) {
  line = root().children[point.block]
  var rest = point.offset
  for index, span in line.children {
    text = text_in(span)
    if rest > text.char_count() {
      rest -= text.char_count()
    } else if not span.has_attribute("data-embed") and span.first_child is some(letters) {
      return (letters, text.first_chars(rest).utf16_size())
    } else {
      return (line, index + rest)
    }
  }

  (line, line.children.size)
}

// This leaves room for the toolbar above the cursor, and for the strip below it.
const clear_pixels = 130.0

pub fn scroll_to(point: places.Point) {
  box = box_at(point)
  lowest = F64(window.inner_height) - clear_pixels
  if box.top < clear_pixels {
    window.scroll_by(0, box.top - clear_pixels)
  } else if box.bottom > lowest {
    window.scroll_by(0, box.bottom - lowest)
  }
}

fn box_at(point: places.Point) -> DOMRect {
  (node, offset) = node_at(point)
  range = Range()
  range.set_start(node, offset)
  range.get_client_rects().first() else box_of(point.block)
}

fn box_of(block: Int) -> DOMRect { root().children[block].get_bounding_client_rect() }

pub fn height_of(first: Int, last: Int) -> F64 { box_of(last).bottom - box_of(first).top }

pub fn distance_across(point: places.Point) -> F64 {
  box_at(point).left - root().get_bounding_client_rect().left
}
