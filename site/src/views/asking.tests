import test_tabs { css, open_tab }
import ./helpers {
  ask_from_card, card_estimate, go_on_to_noon, go_on_to_tomorrow, open_village, skip_weeks,
}

with test_tabs

test "a question goes at once, and leaves the draft as it was" {
  tab = open_tab("/")
  draft = tab.texts(css("#queued-75 .sms"))
  ask_from_card(tab, :mogri, "Lata Rathod")
  expect tab.texts(css("#field-75 .question"))
    == ["Lata Rathod: how is your soil this morning? Reply dry, damp or wet."]
  expect tab.texts(css("#field-75 .answer")) == ["Asked on 5 Jul · Answer due at noon"]
  expect tab.count(css("#field-75 .asking button")) == 0
  expect tab.texts(css("#field-76 .asking small")) == ["5 questions left today"]
  expect tab.texts(css("#field-75 .sms")) == draft
  for step in ["Close Mogri", "Approve for Lata Rathod"] { tab.click(step) }
  expect tab.texts(css(".sms.sent")) == draft and tab.count(css(".sms.correction")) == 0
  expect tab.is_visible("4 to irrigate · 18 to wait · 1 sent")
}

test "a question stops the day at noon with a worker's warning, and none is asked then" {
  tab = open_tab("/")
  ask_from_card(tab, :mogri, "Lata Rathod")
  tab.click("Wait for noon")
  expect tab.texts(css("dialog p"))
    == ["2 drafts are about this morning's power, which will be nearly over by noon."]
  tab.click("Go on")
  expect tab.is_visible("12:00 · day 1 of 70") and tab.count(css(".asking button")) == 0
  tab.click("End the day")
  expect tab.has_text(css("dialog"), "will be dropped.")
}

test "an answer brings a correction to the desk's own advice" {
  tab = open_tab("/")
  tab.click("Approve for Lata Rathod")
  ask_from_card(tab, :mogri, "Lata Rathod")
  expect card_estimate(tab, 75).starts_with("34 of 60 mm")
  go_on_to_noon(tab)
  if each(false, true) {
    tab.reload()
    open_village(tab, :mogri)
  }

  expect tab.texts(css("#field-75 .answer")) == ["Asked on 5 Jul · Says wet"]
  expect card_estimate(tab, 75) == "52 of 60 mm, but could be 45 to 60"
  expect tab.texts(css("#field-75 .sms")) == [
    "Lata Rathod: irrigate today, 22:00–00:00, while the power is on. Your field is running dry.",
    "CORRECTION to today's last message. Lata Rathod: wait, don't irrigate today. Your soil has enough water for now.",
  ]
}

test "an answer still counts when a gauge is silenced, and when it's trusted again" {
  tab = open_tab("/")
  ask_from_card(tab, :mogri, "Lata Rathod")
  go_on_to_noon(tab)
  tab.click(css("#village button", text: "Silence gauge"))
  expect card_estimate(tab, 75) == "54 of 60 mm, but could be 45 to 60"
  expect tab.texts(css("#field-75 .chip-figure"))[0].starts_with("≈")
  tab.click(css("#village button", text: "Trust gauge"))
  expect card_estimate(tab, 75) == "52 of 60 mm, but could be 45 to 60"
}

test "an answer is shown beside the measurement that outranks it" {
  tab = open_tab("/")
  ask_from_card(tab, :mogri, "Lata Rathod")
  tab.click(css("#village button", text: "Send worker"))
  go_on_to_noon(tab)
  expect tab.texts(css("#field-75 .answer")) == ["Asked on 5 Jul · Says wet"]
  expect tab.texts(css("#field-75 .estimate")) == ["54 of 60 mm. Measured this morning."]
}

test "a farmer's dry brings no correction to her own wait, but she can send one" {
  tab = open_tab("/")
  tab.click("Say wait instead: Baban Gaikwad")
  ask_from_card(tab, :anjvel, "Baban Gaikwad")
  go_on_to_noon(tab)
  expect tab.texts(css("#field-103 .answer")) == ["Asked on 5 Jul · Says dry"]
  expect card_estimate(tab, 103) == "16 of 60 mm, but could be 8 to 27"
  expect tab.count(css("#field-103 .sms:not(.sent)")) == 0
  tab.click(css("#field-103 button", text: "Correct to irrigate"))
  expect tab.has_text(css("dialog"), "irrigate today, 13:00–17:00,")
}

test "a card keeps its latest question, with the date, until the farmer is asked again" {
  tab = open_tab("/")
  ask_from_card(tab, :borvel, "Anil Gaikwad")
  go_on_to_noon(tab)
  go_on_to_tomorrow(tab)

  // Somebody else's answer being due doesn't bring yesterday's question back to life.
  ask_from_card(tab, :mogri, "Lata Rathod")
  open_village(tab, :borvel)
  expect tab.texts(css("#field-59 .answer")) == ["Asked on 5 Jul · No answer"]
  tab.click("Ask about the soil: Anil Gaikwad")
  expect tab.texts(css("#field-59 .answer")) == ["Asked on 6 Jul · Answer due at noon"]
  skip_weeks(tab, 1)
  open_village(tab, :borvel)
  expect tab.texts(css("#field-59 .answer"))[0].starts_with("Asked on 6 Jul")
}
