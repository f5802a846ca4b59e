// What the adviser couldn't see during the season: the gauges' faults, and each village's counts.
import fields
import extra/data_table { column }
import ../rules/calendar
import ../rules/district { Village }
import ../session
import ../world/gauges { Breakdown }
import ../world/review
import ./labels { VillageLink }
import ./phrases

data VillageRow {
  village: Village,
  name: Text,
  rain: Int,
  waterings: Int,
  wasted: Int,
  thirsty: Int,
}

pub VillageRow is fields.Fields

fn village_row(village: Village) -> VillageRow {
  total = review.village_total(session.played, village)
  days = session.monsoon.weather.rain[calendar.first_advice_day..calendar.review_day]
  VillageRow {
    village,
    name: village.label,
    rain: days.sum(fell => fell[Int(village)]),
    waterings: total.waterings,
    wasted: total.wasted,
    thirsty: total.thirsty_days,
  }
}

fn ending(breakdown: Breakdown) -> Text {
  if breakdown.mended_on(session.log.visits) is some(day) {
    "until your worker mended it on {calendar.short_date(day)}"
  } else {
    "for {min(breakdown.to, calendar.review_day) - breakdown.from} days, and no worker mended it"
  }
}

pub view Hindsight() {
  live rows = Village.all.map(village => village_row(village))
  live columns = [
    column("name", "Village"),
    column("rain", "Real rain, mm"),
    column("waterings", "Waterings"),
    column("wasted", "Wasted"),
    column("thirsty", "Thirsty days"),
  ]
  live table = data_table.table(@rows, row => row.name, @columns, default_sort: "-thirsty")

  <div class="columns">
    <section class="wide stack">
      <hgroup>
        <h2>"Village by village"</h2>
        <p>"Open one to see its fields' real water beside the estimates."</p>
      </hgroup>
      <data_table.Table table={@table} label="Village by village" cards={false}>
        view cell(row, name) {
          if name == "name" {
            <VillageLink village={row.village}/>
          } else {
            "{@table.cell_text(row, name)}"
          }
        }
      </data_table.Table>
      <data_table.Footer table={@table}/>
    </section>
    <section id="faults" class="stack">
      <h2>"What was wrong with the gauges"</h2>
      <ul class="list">
        for breakdown in session.monsoon.network.breakdowns {
          <li>
            <div>
              <span>
                <VillageLink village={breakdown.gauge}/>" {phrases.fault(breakdown.fault)}"
              </span>
              <small>"From {calendar.short_date(breakdown.from)}, {ending(breakdown)}"</small>
            </div>
          </li>
        }
      </ul>
    </section>
  </div>
}
