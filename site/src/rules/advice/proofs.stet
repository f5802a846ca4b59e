// What only the prover reads: the terms that the claims use, and the rules that span several calls.
part of advice

// This goes by the rota, and not by `power_left`, so that a slip there shows.
spec fn Situation.has_power_to_come(self) -> Bool {
  any hour in @hour..calendar.dawn + 24 { power.is_on(@field.village(), @day, hour) }
}

// The outbox will take it, and it has just its estimate's marks.
spec fn Situation.is_sendable(self, draft: Draft) -> Bool {
  draft.field == @field.id
    and outbox.can_be_followed(draft, @day, @hour)
    and @standing?.draft.advice != draft.advice
    and draft.is_borrowed == @estimate.is_borrowed()
    and draft.is_assumed == @estimate.is_assumed()
}

// A correction for a thirsty crop is just what its farmer would have been sent as a first message.
pub proof fn a_thirsty_crop_is_corrected_as_it_would_be_advised(situation: Situation) {
  require situation.field.planting.is_thirsty(situation.estimate.best, situation.day)
  claim if situation.draft() is some(draft) {
    Situation { ..situation, standing: none }.draft() == draft
  }
}

// Whoever told a farmer at dawn to wait, the desk doesn't keep quiet once the logbook shows that
// their crop is thirsty, while it could still be watered.
pub proof fn a_crop_that_is_found_thirsty_gets_a_draft(
  log: Logbook,
  survey: Survey,
  forecast: [Outlook],
  id: FieldId,
  hour: Int,
) {
  spec field = district.all_fields[id]

  require survey.is_up_to_date(log) and log.today() >= calendar.first_advice_day
  require log.outbox.standing(id) is some(sent)
    and sent.draft.advice is :wait
    and sent.sent_at < calendar.noon
  require provenance.measurement(log, field, log.today()) is some(water)
    and field.planting.is_thirsty(water, log.today())
  require hour >= log.hour and power.is_on(field.village(), log.today(), hour)

  claim if situations(log, survey, forecast) returns all {
    all[id].draft()?.advice is some(:irrigate(_))
  }

  district.each_field_is_in_the_village_that_lists_it(id, field.village())
}

// Nothing that the desk drafts leaves her stuck with it. Either she can send the opposite, or the
// farmer has already been told that.
pub proof fn she_can_overrule_any_draft(situation: Situation, draft: Draft) {
  require situation.draft() == draft
  require draft.advice is :irrigate(_) or situation.has_power_to_come()
  claim (situation.standing is some(sent)
      and (sent.draft.advice is :wait) != (draft.advice is :wait))
    or situation.alternatives().any(own => (own.advice is :wait) != (draft.advice is :wait))
}

// Whatever she sends, drafted or her own, tells the farmer if its estimate assumes rain.
pub proof fn a_farmer_hears_of_assumed_rain(situation: Situation, draft: Draft) {
  require situation.draft() == draft or situation.alternatives().has(draft)
  claim if situation.estimate.is_assumed() {
    wording.sms(situation.preview(draft)).contains("(Estimate assumes some rain.)")
  }
}
