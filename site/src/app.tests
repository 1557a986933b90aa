import test_tabs { css, open_tab }
import ./page/helpers { open_html }

with test_tabs

test "the page fits a phone, a tablet and a laptop, and no note covers the post" {
  tab = open_tab("/")
  for width in [360, 800, 1130] {
    tab.resize(width, 800)
    expect not tab.overflows_horizontally(css("html"))
    lines = tab.bounding_boxes(css("#post > *"))
    for note in tab.bounding_boxes(css(".note")) { expect not lines.any(it => it.overlaps(note)) }
  }
}

test "nothing that someone does at random breaks the page" {
  set_time_limit(3m)
  open_tab("/").run_random_steps(120)
}

test "the counts fit a phone when there's some of everything left" {
  tab = open_html("<p><b>Mull</b><p>- a<p>- b<p>Go <a href=/a>here</a>.<p><img src=a.png>")
  tab.click(css("[aria-label='Repair for Mull'] button", text: "Leave it"))
  tab.resize(360, 800)
  expect tab.texts(css(".to-do p")) == ["1 repair 1 link 1 picture"]
  expect not tab.overflows_horizontally(css("html"))
}

test "README.md's example runs as it's shown" {
  tab = open_html("""
    <p>We spent a week on Mull.</p>
    <p><b>What to pack</b></p>
    <p>- A tent<br>- A stove</p>
    <p class="tip">The ferry timetable is <a href="/ferry">here</a>.</p>
    """)
  expect tab.texts(css(".note p")) == [
    "It’s bold, but sounds plain.",
    "2 typed items, but no list is heard.",
    "“here” could lead anywhere. Link these words instead:",
  ]
  tab.click("Repair all")
  tab.click(css(".note button", text: "ferry timetable"))
  expect tab.is_visible("Nothing left to mend")
  tab.click("Export")
  tab.click("Copy code")
  expect tab.copied() == """
    <p>We spent a week on Mull.</p>
    <h2>What to pack</h2>
    <ul>
      <li>A tent</li>
      <li>A stove</li>
    </ul>
    <p class="tip">The <a href="/ferry">ferry timetable</a> is here.</p>
    """
}
