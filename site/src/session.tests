import test_tabs { css, open_tab }
import ./rules/outbox { Draft }
import ./rules/power { Hours }
import ./views/helpers { open_after, open_saved, open_village, silence_gauges }

with test_tabs

test "a reload keeps the day, the messages, the silences and the workers" {
  tab = open_tab("/")
  tab.click("Approve for Baban Gaikwad")
  tab.click("Silence gauge: Mogri")
  tab.click("Send worker: Palsodi")
  before = tab.screen()
  tab.reload()
  expect tab.screen() == before and tab.is_visible("Correct to wait: Baban Gaikwad")
}

const with_both_marks = `{"seed":254,"moves":[{"silence":"gulvadi"},{"send":{"field":15,`
  + `"advice":"wait","reason":"advisers_call","is_borrowed":true,"is_assumed":true}}]}`

test "a message is saved with both of its marks" {
  tab = open_tab("/")
  silence_gauges(tab, [:gulvadi])
  open_village(tab, :gulvadi)
  tab.click("Say wait: Tukaram Gaikwad")
  expect tab.stored(:local, "season") == with_both_marks
}

test "a message that was saved with both marks opens with both notes" {
  tab = open_saved(with_both_marks)
  tab.reload()
  expect tab.texts(css("#queued-15 .sms.sent"))[0]
    .ends_with("(Estimate assumes some rain.) (Estimate uses neighbours' gauges.)")
}

test "a second tab's conflicting advice goes out as a correction" {
  (first, second) = (open_tab("/"), open_tab("/"))
  first.click("Approve for Baban Gaikwad")
  second.click("Correct to wait: Baban Gaikwad")
  second.click("Send it")
  expect first.count(css(".sms.sent")) == 2 and first.count(css(".sms.correction")) == 1
}

test "two tabs that end the same day end just one" {
  (first, second) = (open_tab("/"), open_tab("/"))
  for tab in [first, second] { tab.click("End the day") }
  for tab in [first, second] { tab.click("Go on") }
  expect first.is_visible("Tuesday 6 July") and second.has_text(css(".toast"), "another tab")
}

test "yesterday's draft isn't sent from a tab that has fallen behind" {
  tab = open_tab("/")
  tab.store(:local, "season", json.encode(Saved { seed: 254, moves: [:move_on] }), is_heard: false)
  tab.click("Approve for Baban Gaikwad")
  expect tab.is_visible("Tuesday 6 July") and tab.count(css(".sms.sent")) == 0
}

test "a save that can't be read gives a new season, and says so" {
  tab = open_saved(`{"seed": -3}`)
  tab.reload()
  expect tab.is_visible("Monday 5 July") and tab.has_text(css(".alert"), "couldn't be read")
}

test "a save that was edited by hand can't send hours without power, or an unmarked conflict" {
  // Baban's village has power from 13:00 to 19:00.
  moves = [(13, 17), (12, 17), (18, 20), (14, 17)].map(((from, to)) => Move.send(Draft {
    field: 103,
    advice: :irrigate(Hours { from, to }),
    reason: :running_dry,
    is_borrowed: false,
  }))

  tab = open_after(moves)
  expect tab.texts(css(".sms.sent")) == [
    "Baban Gaikwad: irrigate today, 13:00–17:00, while the power is on. Your field is running dry.",
    "CORRECTION to today's last message. Baban Gaikwad: irrigate today, 14:00–17:00, while the power is on. Your field is running dry.",
  ]
}

// The other tab has started the same monsoon again, and has made as many moves as this one.
test "a draft from a season that has been replaced isn't sent, without its mark, in the new one" {
  tab = open_tab("/")
  tab.click("Silence gauge: Mogri")
  restarted = Saved { seed: 254, moves: [:silence(:anjvel)] }
  tab.store(:local, "season", json.encode(restarted), is_heard: false)
  tab.click("Approve for Baban Gaikwad")
  expect tab.has_text(css("#queued-103 .chip-figure"), "borrowed rain")
  expect tab.texts(css(".sms.sent")) == []
}

// Any two of these differ in their monsoon, their length, their last move or an earlier one.
const histories = [
  Saved { seed: 254, moves: [:silence(:mogri), :move_on] },
  Saved { seed: 10, moves: [:silence(:mogri), :move_on] },
  Saved { seed: 254, moves: [:silence(:mogri)] },
  Saved { seed: 254, moves: [:silence(:mogri), :trust(:mogri)] },
  Saved { seed: 254, moves: [:silence(:anjvel), :move_on] },
]

test "a click or a yes changes the saved season just when it's the one that it was meant for" {
  set_time_limit(120s)
  (shown, latest) = (histories[each(0, 2)], histories[each(0..histories.size)])
  is_asked = each(false, true)
  tab = open_saved(json.encode(shown))
  if is_asked { tab.click("End the day") }

  // An open question hides a change even from a tab that has heard of it.
  tab.store(:local, "season", json.encode(latest), is_heard: is_asked)
  tab.click(if is_asked { "Go on" } else { "Approve all" })
  expect (tab.stored(:local, "season") != json.encode(latest)) == (shown == latest)
  expect tab.count(css(".toast"), showing: "another tab") == if shown == latest { 0 } else { 1 }
}

test "two tabs share the day's six questions" {
  (first, second) = (open_tab("/"), open_tab("/"))
  open_village(first, :ambodi)
  open_village(second, :mogri)
  for place in 0..3 {
    first.click(css("#field-{place} .asking button"))
    second.click(css("#field-{75 + place} .asking button"))
  }

  open_village(first, :anjvel)
  expect first.is_disabled("Ask about the soil: Baban Gaikwad")
}
