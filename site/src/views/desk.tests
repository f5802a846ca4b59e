import test_tabs { css, open_tab }
import ./helpers { open_village, skip_weeks }

with test_tabs

test "on a phone, the drafts, the gauges and the fields in doubt are each one tap from the top" {
  set_time_limit(120s)
  tab = open_tab("/")
  tab.resize(375, 740)
  for is_village_open in [false, true] {
    for (label, id) in [
      ("Fields in doubt", "shortlist"),
      ("Gauges to check", "gauges-to-check"),
      ("Drafts", "drafts"),
    ] {
      tab.reload()
      if is_village_open { open_village(tab, :mogri) }
      tab.scroll_by(css("html"), 0.0, -20000.0)
      button = css(".jumps button", text: label)
      bar = tab.bounding_box(css(".masthead")).height
      expect bar <= tab.bounding_box(button).y < 300.0
      tab.click(button)
      expect bar <= tab.bounding_box(css("#{id} h2")).y < 200.0 and tab.is_focused(css("#{id}"))
    }
  }
}

test "on a phone, a row of the fields in doubt has its button on the screen" {
  set_time_limit(120s)
  tab = open_tab("/")
  tab.resize(360, 740)
  skip_weeks(tab, 1)
  buttons = tab.bounding_boxes(css("#shortlist td:last-child button"))
  expect buttons.size == 6 and buttons.all(box => box.x + box.width <= 348.0)
}
