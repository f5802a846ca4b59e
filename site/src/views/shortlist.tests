import test_tabs { BrowserTab, css, open_tab }
import ../rules/survey { Survey }
import ../world/season { Monsoon, Move, Season }
import ./helpers {
  ask_from_card, card_estimate, go_on_to_noon, go_on_to_tomorrow, open_after, open_village,
}

with test_tabs

fn unfold(tab: BrowserTab) {
  folded = css("#shortlist [aria-expanded=false]")
  if tab.count(folded) == 1 { tab.click(folded) }
}

fn farmers(tab: BrowserTab) -> List<Text> {
  unfold(tab)
  tab.texts(css("#shortlist .farmer > span"))
}

fn rows(tab: BrowserTab) -> List<Text> {
  tab.texts(css("#shortlist tbody tr > *")).chunks(4).map(row => row.join(" | "))
}

fn asked(tab: BrowserTab) -> List<Text> { tab.texts(css("#questions .farmer > span")) }

fn outcomes(tab: BrowserTab) -> List<Text> { tab.texts(css("#questions .outcome")) }

const first_morning: List<Text> = [
  "Anil Gaikwad", "Ramesh Shinde", "Asha Kale", "Anil Kale", "Shobha Jadhav", "Anil More",
  "Shobha Shinde", "Salma Shinde", "Asha Kamble", "Ramesh Gaikwad",
]

test "the fields in doubt are counted, fold after six, and lead to their villages" {
  tab = open_tab("/")
  expect tab.is_visible("Fields in doubt (10)") and rows(tab).size == 6
  expect rows(tab)[0] == "Anil Gaikwad Borvel | ≈ 45 | ≈ 0 to 59 | Ask"
  expect farmers(tab) == first_morning
  tab.click("Ask: Asha Kamble")
  expect asked(tab) == ["Asha Kamble"] and tab.is_visible("5 questions left today")
  expect rows(tab).map(row => row.ends_with("| Asked")) == List.filled_by(10, i => i == 8)
  tab.click(css("#shortlist tr:first-child .link"))
  expect tab.texts(css("#village h2")) == ["Borvel"]
}

test "the top of the list passes over a worker's village, and there's no seventh until tomorrow" {
  tab = open_tab("/")
  open_village(tab, :borvel)
  for step in ["Send worker: Borvel", "Ask the top of the list"] { tab.click(step) }
  if each(false, true) { tab.reload() }
  expect asked(tab)
    == ["Ramesh Shinde", "Asha Kale", "Anil Kale", "Shobha Jadhav", "Anil More", "Salma Shinde"]
  expect outcomes(tab) == ["Answer due at noon"; 6]
  expect tab.is_visible("0 questions left today") and tab.is_disabled("Ask the top of the list")
  expect rows(tab)[0].ends_with("| Not asked")
  open_village(tab, :mogri)
  expect tab.is_disabled("Ask about the soil: Lata Rathod")
  go_on_to_noon(tab)
  go_on_to_tomorrow(tab)
  expect tab.is_visible("6 questions left today") and asked(tab).is_empty()
}

test "the top of the list gets just the questions that are left" {
  tab = open_tab("/")
  ask_from_card(tab, :mogri, "Lata Rathod")
  for step in ["Ask: Ramesh Shinde", "Ask the top of the list"] { tab.click(step) }
  expect asked(tab)
    == ["Lata Rathod", "Ramesh Shinde", "Anil Gaikwad", "Asha Kale", "Anil Kale", "Shobha Jadhav"]
}

test "at noon each question has its outcome, and just the farmers who answered leave the list" {
  tab = open_tab("/")
  tab.click("Ask the top of the list")
  at_dawn = rows(tab)
  expect at_dawn[1] == "Ramesh Shinde Tembhi | ≈ 38 | ≈ 0 to 60 | Asked"
  go_on_to_noon(tab)
  if each(false, true) { tab.reload() }
  expect asked(tab) == first_morning[..6]
  expect outcomes(tab)
    == ["No answer", "Says damp", "Says damp", "Says wet", "No answer", "Says damp"]
  expect rows(tab)[..2] == [at_dawn[0], at_dawn[4]]
  expect farmers(tab) == [first_morning[0], first_morning[4]] + first_morning[6..]
  expect tab.is_disabled("Ask the top of the list") and rows(tab)[2].ends_with("| Not asked")
  expect tab.texts(css("#workers p")) == ["None went out today."]
  expect tab.texts(css("#queued-47 .sms")) == [
    "Ramesh Shinde: wait, don't irrigate today. Your soil has enough water for now. (Estimate uses neighbours' gauges.)",
  ]
  open_village(tab, :tembhi)
  expect card_estimate(tab, 47) == "38 of 60 mm, but could be 27 to 45"
}

test "a field joins the list when she says to wait in place of irrigating" {
  tab = open_tab("/")
  tab.click("Say wait instead: Baban Gaikwad")
  expect farmers(tab) == first_morning[..6] + [Text("Baban Gaikwad")] + first_morning[6..]
}

fn open_on(day: Int) -> BrowserTab {
  var begun = Season(Monsoon(254))
  open_after(begun.approve_until(Monsoon(254), day))
}

test "on 16 August, dry answers bring first drafts and a correction, with their notes" {
  tab = open_on(56)
  expect tab.is_visible("Monday 16 August")
  tab.click("Approve all")
  for farmer in ["Rekha Mane", "Ramesh Shinde", "Shobha Gaikwad"] {
    field = district.all_fields.first_where(it => it.farmer == farmer) else panic("no such farmer")
    ask_from_card(tab, field.village(), farmer)
  }

  open_village(tab, :devtala)
  expect card_estimate(tab, 10).starts_with("51 of")
  tab.click("Wait for noon")
  expect outcomes(tab) == ["Says dry"; 3] and card_estimate(tab, 10).starts_with("13 of")
  tab.click("Close Devtala")
  drafted = [10, 47, 81].map(field => tab.texts(css("#queued-{field} .sms:not(.sent)"))[0])
  expect drafted[0].starts_with("Rekha Mane: irrigate today, 12:00–13:00,")
  expect tab.has_text(css("#queued-47 .sms.sent"), "Ramesh Shinde: wait,")
  expect drafted[1].starts_with(
    "CORRECTION to today's last message. Ramesh Shinde: irrigate today, 22:00–02:00,"
  )
  expect drafted[2].starts_with("Shobha Gaikwad: irrigate today, 13:00–19:00,")
  expect drafted[2].ends_with("(Estimate assumes some rain.) (Estimate uses neighbours' gauges.)")
  tab.click(test_tabs.role(:tab, "Fields"))
  tab.type(css("input[type=search]"), "Shobha Gaikwad")
  expect tab.texts(css("tbody tr > *"))[4] == "≈ 20?"
}

test "the list says when it's empty" {
  monsoon = Monsoon(254)
  var moves = List<Move>()
  for situation in Season(monsoon).situations(monsoon, Survey(Season(monsoon).logbook)) {
    for draft in situation.alternatives() {
      if draft.advice is :irrigate(_) { moves.push(:send(draft)) }
    }
  }

  tab = open_after(moves)
  expect tab.is_visible("Fields in doubt (0)") and tab.is_visible("No field is in doubt.")
  expect tab.is_disabled("Ask the top of the list")
}

// With most gauges silenced for a fortnight, the list is longer than a table's usual page.
test "a long list has every field in doubt, and each figure has its estimate's marks" {
  set_time_limit(120s)
  monsoon = Monsoon(254)
  moves = district.gauged_villages[..18].map(gauge => Move.silence(gauge)) + [Move.move_on; 14]
  played = Season(monsoon, moves: moves)
  situations = played.situations(monsoon, Survey(played.logbook))
  tab = open_after(moves)
  unfold(tab)
  var expected = List<Text>(), kinds = Set<(Text, Text)>()
  for situation in situations {
    (field, estimate) = (situation.field, situation.estimate)
    if estimate.low >= field.planting.thirst_line(28) { continue }
    if situation.draft()?.advice is some(:irrigate(_)) { continue }
    mark: Text = if estimate.is_borrowed() { "≈ " } else { "" }
    query: Text = if estimate.basis.assumed_days > 0 { "?" } else { "" }
    expected.push(
      "{field.farmer} {field.village().label} | {mark}{estimate.best}{query}"
        + " | {mark}{estimate.low} to {estimate.high}{query} | Ask"
    )
    kinds.add((mark, query))
  }

  expect rows(tab).sorted() == expected.sorted() and expected.size > 50 and kinds.size == 4
  expect tab.is_visible("Fields in doubt ({expected.size})")
}
