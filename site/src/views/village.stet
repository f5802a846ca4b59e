// One village in full: its power, its rain and each of its fields.
import icons { Icon }
import ../rules/advice { Situation }
import ../rules/calendar
import ../rules/district { FieldId, Village }
import ../rules/gauge_checks
import ../rules/habits
import ../rules/power
import ../session
import ./asking { FieldQuestion }
import ./gauge_parts { GaugeButtons, RainWeek }
import ./labels { Chip }
import ./messages { Conversation }
import ./phrases
import ./water_chart { WaterChart, WaterChartKey }

pub view VillagePanel(village: Village) {
  live fields = village.fields().map(field => session.situations[field.id])

  fn close() {
    session.close_village()
    Window.focus("map-{village.name}")
  }

  <section
    id="village"
    class="panel"
    aria-label="Village"
    tabindex="-1"
    autofocus
    on.keydown.escape={close()}
  >
    <header>
      <hgroup>
        <h2>{village.label}</h2>
        <p>
          "Power today: {power_on(village, session.today)} · Tomorrow: {power_on(village, session.today + 1)}"
        </p>
      </hgroup>
      <button class="icon ghost" aria-label="Close {village.label}" on.click={close()}>
        <Icon name={icons.x}/>
      </button>
    </header>
    <div class="panel-body">
      <RainCard village={village} forecast={@fields[0].outlook.label}/>
      for situation in @fields key situation.field.id { <FieldCard situation={situation}/> }
    </div>
    <footer><WaterChartKey/></footer>
  </section>
}

fn power_on(village: Village, day: Size) -> Text {
  power.shift(village.feeder, day)?.hours().label() else "none"
}

view RainCard(village: Village, forecast: Str) {
  <article id="rain">
    <header>
      <h3>
        if village.has_gauge {
          "Gauge: {gauge_checks.status(session.log, village).label()}"
        } else {
          "No gauge here"
        }
      </h3>
      <small class="muted">"Forecast: {forecast}"</small>
    </header>
    <RainWeek village={village}/>
    <small class="spell">{phrases.spell_line(session.dry_spells[Int(village)])}</small>
    <small class="source">
      {phrases.rain_source(session.surveyed.rain(village, session.today - 1))}
    </small>
    if session.log.visits.last_where(visit => visit.village == village) is some(latest) {
      <small>"Visited on {calendar.short_date(latest.day)}. {phrases.finding(latest)}"</small>
    }
    <GaugeButtons village={village}/>
  </article>
}

view FieldCard(situation: Situation) {
  live field = situation.field
  live planting = situation.field.planting
  live estimate = situation.estimate

  <article id="field-{@field.id}">
    <header>
      <div>
        <h3>{@field.farmer}</h3>
        <small class="muted">
          "{@planting.crop.label}, {@planting.stage(situation.day).name} · {@planting.soil.label}"
          " · waters on {calendar.weekday(habits.usual_weekday(@field))}s"
        </small>
      </div>
      <Chip situation={situation}/>
    </header>
    <WaterChart field={@field}/>
    <small class="estimate">
      <strong>"{@estimate.best} of {@planting.soil.capacity} mm"</strong>
      if @estimate.low < @estimate.high { ", but could be {@estimate.low} to {@estimate.high}" }
      ". {phrases.basis(@estimate.basis)}"
    </small>
    if latest_reply(@field.id) is some(reply) { <small class="muted reply">{reply}</small> }
    if not session.log.is_over() { <Conversation situation={situation}/> }
    <FieldQuestion field={@field}/>
  </article>
}

fn latest_reply(field: FieldId) -> Text? {
  closed = try session.log.past.last_where(day => day.report(field) is not none)
  "Replied on {calendar.short_date(closed.outbox.day)}: “{phrases.reply(try closed.report(field))}”"
}
