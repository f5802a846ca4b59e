// What the adviser can do, with the questions that come before a step that can't be taken back.
import widgets/dialog
import widgets/toasts
import ./rules/calendar { Day }
import ./rules/outbox { Draft }
import ./rules/wording
import ./session
import ./views/phrases
import ./world/season

pub fn approve_all() { session.play(season.approvals(session.situations)) }

// Sends something that the desk didn't draft.
pub action overrule(draft: Draft) {
  skip if running

  message = session.situations[draft.field].preview(draft)
  if message.is_correction {
    if not await ask("Send a correction?", wording.sms(message), "Send it") { return }
  }

  session.play([:send(draft)])
}

pub action move_on() {
  skip if running

  if warning_before_moving_on() is some(warning) {
    if not await ask("Go on without sending?", warning, "Go on") { return }
  }

  session.play([:move_on])
  show_new_day()
  for call in session.noon_calls { toasts.show("{call.village.label}: {phrases.finding(call)}") }
}

pub action skip_to(day: Day) {
  skip if running

  detail = "Until then, every draft goes out unread, and no more workers or questions are sent."
  if not await ask("Skip to {calendar.long_date(day)}?", detail, "Skip") { return }
  var ahead = copy session.played
  session.play(ahead.approve_until(session.monsoon, day))
  show_new_day()
}

// An open village would hide the morning's drafts.
fn show_new_day() {
  if not session.log.is_noon() { session.close_village() }
  if session.log.is_over() { session.show(:review) }
}

fn warning_before_moving_on() -> Text? {
  if not session.log.awaits_noon() { return warning_before_tomorrow() }
  urgent = session.situations.count(situation => situation.lapses_by(calendar.noon))
  if urgent == 0 { return none }
  "{urgent.with_noun("draft is", "drafts are")} about this morning's power, which will be nearly over by noon."
}

fn warning_before_tomorrow() -> Text? {
  left_out = session.situations.filter(situation => situation.draft() is not none)
  if left_out.is_empty() { return none }
  var warning = "{left_out.size.with_noun("draft", "drafts")} will be dropped."
  if left_out.any(situation => situation.standing is none) {
    warning.add(" A farmer who hears nothing goes by habit.")
  }

  if left_out.any(situation => situation.standing is not none) {
    warning.add(" A farmer who gets no correction goes by today's last message.")
  }

  warning
}

// A yes doesn't count if another tab has moved the season on while the question was open.
fn ask(question: Str, detail: Str, accept: Str) -> Bool {
  asked_at = session.progress
  is_yes = await dialog.confirm(question, detail: detail, accept: accept)
  if is_yes and session.progress != asked_at { session.say_overtaken() }
  is_yes and session.progress == asked_at
}
