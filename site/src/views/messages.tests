import test_tabs { css, open_tab }

with test_tabs

test "at noon she can still correct her wait, or advise a farmer who has heard nothing" {
  tab = open_tab("/")
  for step in ["Say wait instead: Prakash Chavan", "Approve all"] { tab.click(step) }
  tab.press_in(css("#map-ghotvi"), "enter")
  for step in ["Send worker: Ghotvi", "Wait for noon"] { tab.click(step) }
  expect tab.texts(css("#field-63 .estimate")) == ["25 of 60 mm. Measured this morning."]
  expect tab.texts(css("#field-63 .chip-figure")) == ["1 day left"]
  expect tab.count(css("#field-63 .sms:not(.sent)")) == 0
  expect tab.texts(css("#field-63 button")) == ["Correct to irrigate"]
  expect tab.texts(css("#field-64 button")) == ["Say irrigate", "Say wait"]

  tab.click(css("#field-63 button"))
  for step in ["Send it", "Say irrigate: Usha Rathod"] { tab.click(step) }
  expect tab.has_text(css("#field-63 .sms.correction"), "irrigate today, 13:00–16:00,")
  expect tab.has_text(css("#field-64 .sms.sent"), "irrigate today, 13:00–14:00,")
}
