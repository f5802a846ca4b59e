// What has come in since yesterday: gauges to check, the shortlist, and word from the villages.
import ../rules/district { Village }
import ../rules/gauge_checks { Status }
import ../rules/logbook
import ../session
import ./asking { TodaysQuestions }
import ./gauge_parts { GaugeButtons }
import ./labels { VillageLink }
import ./phrases
import ./shortlist { Shortlist }

live gauges_to_check = district.gauged_villages
  .filter(
    gauge => session.log.is_silenced(gauge) or session.noon_calls.all(call => call.village != gauge)
  )
  .map(gauge => (gauge, gauge_checks.status(session.log, gauge)))
  .filter(((_, status)) => status.is_worrying() or status == :silenced)

pub view Briefing() {
  <div class="briefing">
    <section id="gauges-to-check" tabindex="-1">
      <h2>"Gauges to check"</h2>
      if @gauges_to_check.is_empty() { <p class="muted">"None looks wrong today."</p> }
      for (gauge, status) in @gauges_to_check key gauge {
        <div class="gauge-to-check">
          <p><VillageLink village={gauge}/>" {explain(gauge, status)}"</p>
          <GaugeButtons village={gauge}/>
        </div>
      }
    </section>
    <Workers/>
    <Shortlist/>
    <TodaysQuestions/>
    <Replies/>
  </div>
}

fn explain(gauge: Village, status: Status) -> Text {
  if status is :silent(days) { return "has been silent for {days} days." }
  totals = gauge_checks.compare(session.log, gauge)

  // With no readings to add up, a total of 0 mm would pass silence off as no rain.
  if totals.days == 0 { return "is silenced." }
  var figures = "has lately read {totals.own_mm} mm, against {totals.neighbours_mm} nearby"
  if totals.days < logbook.set_aside_days {
    figures.add(", on the {totals.days.with_noun("day", "days")} that can be compared")
  }

  if status == :silenced { "is silenced. It {figures}." } else { "{figures}." }
}

view Workers() {
  <section id="workers">
    <h2>"Field workers"</h2>
    for village in session.log.workers_out {
      <p>"One is riding to " <VillageLink village={village}/> ", and will call at noon."</p>
    }
    for call in session.noon_calls key call.village {
      <p><VillageLink village={call.village}/>": {phrases.finding(call)}"</p>
    }
    if session.log.has_free_worker() {
      free = logbook.worker_count - session.log.workers_out.size
      <p class="muted">
        "{free.with_noun("is", "are")} free. Send one to any village, to measure its fields and mend its gauge."
      </p>
    } else if session.log.workers_out.is_empty() and session.noon_calls.is_empty() {
      <p class="muted">"None went out today."</p>
    }
  </section>
}

view Replies() {
  live replies = session.log.past[session.today - 1].replies

  <section id="replies">
    <h2>"Last night's replies"</h2>
    if @replies.is_empty() { <p class="muted">"Nobody wrote back."</p> }
    <ul>
      for reply in @replies {
        <li>
          <q>{phrases.reply(reply.report)}</q>
          <small class="muted">
            "{district.all_fields[reply.field].farmer}, "
            <VillageLink village={district.village_of(reply.field)}/>
          </small>
        </li>
      }
    </ul>
  </section>
}
