import test_tabs { BrowserTab, css, open_tab, role }
import ../rules/district { Village }
import ../rules/power
import ../rules/survey { Survey }
import ../world/season { Monsoon, Move, Season }
import ./helpers { approve_days, open_after, open_saved, open_village, send_worker, skip_weeks }

with test_tabs

fn counts(tab: BrowserTab) -> Text { tab.texts(css("#queue [role=status]"))[0] }

// Baban's maize has 16 mm of 60, so it has room for four hours' water. Market feeder has
// afternoons.
test "the driest field comes first, and approving its draft sends just that" {
  tab = open_tab("/")
  sms =
    "Baban Gaikwad: irrigate today, 13:00–17:00, while the power is on. Your field is running dry."
  expect counts(tab) == "5 to irrigate · 18 to wait · 0 sent"
  expect tab.texts(css(".sms"))[0] == sms
  tab.click("Approve for Baban Gaikwad")
  expect counts(tab) == "4 to irrigate · 18 to wait · 1 sent"
  expect tab.texts(css(".sms.sent")) == [sms]
}

test "a draft that rests on borrowed rain says so, to the adviser and to the farmer" {
  tab = open_tab("/")
  expect tab.texts(css("#queued-87 .chip-figure, #queued-63 .chip-figure"))
    == ["1 day left", "≈ 1 day left borrowed rain"]
  expect tab.has_text(css("#queued-87 .sms"), "(Estimate uses neighbours' gauges.)")
}

test "approving all leaves the adviser's own call alone" {
  tab = open_tab("/")
  tab.click("Say wait instead: Baban Gaikwad")
  tab.click("Approve all")
  expect counts(tab) == "0 to irrigate · 0 to wait · 23 sent" and tab.is_disabled("Approve all")
  expect tab.count(css("#queued-103 .sms.wait")) == 1 and tab.count(css(".sms.correction")) == 0
}

test "a change of mind is asked about, and goes out marked as a correction" {
  tab = open_tab("/")
  tab.click("Approve for Baban Gaikwad")
  tab.click("Correct to wait: Baban Gaikwad")
  expect tab.has_text(css("dialog"), "CORRECTION to today's last message. Baban Gaikwad: wait")
  tab.click("Cancel")
  expect tab.count(css(".sms.sent")) == 1
  tab.click("Correct to wait: Baban Gaikwad")
  tab.click("Send it")
  expect tab.texts(css(".sms.sent"))[1]
    .starts_with("CORRECTION to today's last message. Baban Gaikwad: wait")
}

test "ending the day asks first if drafts would be dropped" {
  tab = open_tab("/")
  tab.click("End the day")
  expect tab.has_text(css("dialog"), "23 drafts will be dropped.")
  tab.press("escape")
  expect tab.texts(css(".date > *")) == ["Monday 5 July", "06:00 · day 1 of 70"]
  tab.click("Approve all")
  tab.click("End the day")
  expect tab.texts(css(".date > *")) == ["Tuesday 6 July", "06:00 · day 2 of 70"]
  expect counts(tab).ends_with(" 0 sent")
}

test "waiting for noon warns of drafts that need the morning's power" {
  tab = open_tab("/")
  skip_weeks(tab, 1)
  tab.click("Send worker: Palsodi")

  // Hill and River have this week's mornings.
  urgent = district.all_fields
    .filter(field => field.village().feeder is :hill | :river)
    .flat_map(field => tab.texts(css("#queued-{field.id}")))
    .count(row => row.contains("irrigate today, 07:00") or row.contains("usually waters today"))
  tab.click("Wait for noon")
  expect urgent > 0 and tab.has_text(css("dialog"), "{urgent} draft")
  tab.click("Go on")
  rest = tab.texts(css("#queue"))[0].replace("May have pumped from habit at 07:00", "")
  expect not rest.contains("07:00") and rest.contains("12:00–13:00")
}

// Salma Shinde and Shobha Kale usually water today, and their power comes on at 07:00.
test "waiting for noon warns of drafts to wait that will be too late by then" {
  tab = open_tab("/")
  for step in ["Send worker: Mogri", "Wait for noon"] { tab.click(step) }
  expect tab.count(css("dialog"), showing: "2 drafts") == 1
}

// What she's warned of, if anything, as she goes on to noon. She then thinks better of it.
fn noon_warning(tab: BrowserTab) -> Text? {
  tab.click("Wait for noon")
  warning: Text = try tab.texts(css("dialog p")).first()
  tab.click("Cancel")
  warning
}

const one_draft = "1 draft is about this morning's power, which will be nearly over by noon."

// Anil Gaikwad, of field 59, pumps from 07:00 unless he hears otherwise.
test "waiting for noon warns of a wait for rain, if its farmer usually waters this morning" {
  tab = open_tab("/")
  approve_days(tab, 2)
  send_worker(tab, :palsodi)
  expect tab.has_text(css("#queued-59"), "usually waters today")
    and tab.has_text(css("#queued-59 .sms"), "Good rain is forecast.")
  expect noon_warning(tab)
    == "6 drafts are about this morning's power, which will be nearly over by noon."
  for farmer in tab.texts(css("#queue h3")) {
    if farmer != "Anil Gaikwad" { tab.click("Approve for {farmer}") }
  }

  expect noon_warning(tab) == one_draft
  tab.click("Approve for Anil Gaikwad")
  expect noon_warning(tab) is none and tab.is_visible("12:00 · day 3 of 70")
}

test "waiting for noon warns of a wait for rain, when no other draft is urgent" {
  set_time_limit(120s)
  tab = open_saved(`{"seed": 280}`)
  skip_weeks(tab, 1)
  approve_days(tab, 6)
  send_worker(tab, :ambodi)
  expect tab.is_visible("Sunday 18 July") and noon_warning(tab) == one_draft
  tab.click("Approve for Sunita Jadhav")
  expect noon_warning(tab) is none
}

test "dropping a correction warns that the farmer will go by the message that was wrong" {
  tab = open_tab("/")
  for step in ["Approve all", "Send worker: Mogri", "Wait for noon", "End the day"] {
    tab.click(step)
  }

  expect tab.texts(css("dialog p"))
    == ["1 draft will be dropped. A farmer who gets no correction goes by today's last message."]
}

// A morning with only first messages to send, with corrections too, or with only corrections.
// Silencing every gauge changes the desk's mind about many fields.
fn open_some_morning() -> (BrowserTab, Size) {
  monsoon = Monsoon(254)
  var begun = Season(monsoon)
  day = Size(each(23, 28, 36, 37))
  var moves = begun.approve_until(monsoon, day)
  (has_firsts, has_corrections) = each((true, false), (true, true), (false, true))
  if has_corrections {
    moves += season.approvals(begun.situations(monsoon, Survey(begun.logbook)))
    moves += district.gauged_villages.map(gauge => Move.silence(gauge))
  }

  if not has_firsts {
    silenced = Season(monsoon, moves: moves)
    situations = silenced.situations(monsoon, Survey(silenced.logbook))
    moves += season.approvals(situations.filter(situation => situation.standing is none))
  }

  tab = open_after(moves)
  expect unsent(tab).any(sms => sms.starts_with("CORRECTION")) == has_corrections
  (tab, day)
}

fn unsent(tab: BrowserTab) -> List<Text> { tab.texts(css("#queue .sms:not(.sent)")) }

// The first messages to farmers who usually water today, where the power comes on at 07:00.
fn unsent_before_a_habit(tab: BrowserTab, day: Size) -> List<Text> {
  district.all_fields
    .filter(field => power.is_on(field.village(), day, 7))
    .filter(field => tab.count(css("#queued-{field.id}"), showing: "usually waters today") == 1)
    .flat_map(field => tab.texts(css("#queued-{field.id} .sms:not(.sent)")))
    .filter(sms => not sms.starts_with("CORRECTION"))
}

test "the question before noon counts just the drafts that have gone, changed or lost to a habit" {
  (tab, day) = open_some_morning()

  // Belkhed has no gauge, so a visit changes nothing but its own three fields.
  send_worker(tab, :belkhed)
  for field in 3..6 {
    approve = css("#queued-{field} button", text: "Approve")
    if tab.count(approve) == 1 { tab.click(approve) }
  }

  (at_dawn, before_a_habit) = (unsent(tab), unsent_before_a_habit(tab, day))
  tab.click("Wait for noon")
  warned = tab.texts(css("dialog p")).map(warning => Text(warning.cut(' ').0))
  if not warned.is_empty() { tab.click("Go on") }
  at_noon = unsent(tab)
  lapsed = at_dawn.count(sms => not at_noon.has(sms) or before_a_habit.has(sms))
  expect if lapsed == 0 { warned.is_empty() } else { warned == ["{lapsed}"] }
}

test "the question at the day's end says what each farmer who's left out will go by" {
  (tab, _) = open_some_morning()
  are_corrections = unsent(tab).map(sms => sms.starts_with("CORRECTION"))
  tab.click("End the day")
  expect tab.has_text(css("dialog"), "goes by habit") == are_corrections.has(false)
  expect tab.has_text(css("dialog"), "goes by today's last message") == are_corrections.has(true)
}

// She tells Baban, whose crop is thought to be thirsty, to wait, and hears from a worker at noon.
fn overrule_baban(checked: Village) -> BrowserTab {
  tab = open_tab("/")
  tab.click("Say wait instead: Baban Gaikwad")
  expect for_baban(tab).is_empty()
  tab.click("Approve all")
  send_worker(tab, checked)
  tab.click("Wait for noon")
  expect tab.is_visible("12:00 · day 1 of 70")
  tab
}

fn for_baban(tab: BrowserTab) -> List<Text> { tab.texts(css("#queued-103 .sms:not(.sent)")) }

const babans_correction = "CORRECTION to today's last message. Baban Gaikwad: irrigate today,"
  + " 13:00–17:00, while the power is on. Your field is running dry."

test "a worker who finds a crop thirsty brings a correction to her wait, but she has the last word" {
  tab = overrule_baban(:anjvel)
  expect for_baban(tab) == [babans_correction]
  open_village(tab, :anjvel)
  expect tab.texts(css("#field-103 .estimate")) == ["16 of 60 mm. Measured this morning."]
  for step in ["Close Anjvel", "Approve for Baban Gaikwad"] { tab.click(step) }
  expect tab.texts(css("#queued-103 .sms.sent"))[1] == babans_correction
  for step in ["Correct to wait: Baban Gaikwad", "Send it"] { tab.click(step) }
  expect tab.count(css("#queued-103 .sms.sent")) == 3 and for_baban(tab).is_empty()
}

test "a crop that's only thought to be thirsty brings no correction to her wait" {
  tab = overrule_baban(:ghotvi)
  expect tab.texts(css("#queued-103 .chip-figure")) == ["Thirsty"] and for_baban(tab).is_empty()
}

test "the day doesn't end without a warning that a correction to her wait will be dropped" {
  tab = overrule_baban(:anjvel)
  tab.click("End the day")
  expect tab.texts(css("dialog p"))
    == ["1 draft will be dropped. A farmer who gets no correction goes by today's last message."]
}

test "skipping ahead sends a correction to her wait" {
  tab = overrule_baban(:anjvel)
  skip_weeks(tab, 1)
  tab.click(role(:tab, "Sent"))
  tab.type(css("input[type=search]"), "Baban Gaikwad")
  expect tab.texts(css("tbody tr > *"))
    .chunks(4)
    .any(row => row == ["5 Jul, 12:00", "Anjvel", "Correction", babans_correction])
}
