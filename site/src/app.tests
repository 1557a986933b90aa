import test_tabs { css, open_tab }
import ./page/helpers { open_html }

with test_tabs

test "the page fits a phone, a tablet and a laptop, and no note covers the post" {
  tab = open_tab("/")
  for width in [360, 800, 1130] {
    tab.resize(width, 800)
    expect not tab.overflows_horizontally(css("html"))
    lines = tab.bounding_boxes(css("#post > *"))
    for note in tab.bounding_boxes(css(".note")) { expect not lines.any(it => it.overlaps(note)) }
  }
}

test "nothing that someone does at random breaks the page" {
  set_time_limit(3m)
  open_tab("/").run_random_steps(120)
}

test "the counts fit a phone when there's some of everything left" {
  tab = open_html("<p><b>Mull</b><p>- a<p>- b<p>Go <a href=/a>here</a>.<p><img src=a.png>")
  tab.click(css("[aria-label='Repair for Mull'] button", text: "Leave it"))
  tab.resize(360, 800)
  expect tab.texts(css(".to-do p")) == ["1 repair 1 link 1 picture"]
  expect not tab.overflows_horizontally(css("html"))
}
