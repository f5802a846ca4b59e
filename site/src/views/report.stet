// The review screen: both counts against the yardsticks, and at the end, what was really going on.
import ../rules/calendar
import ../session
import ../world/farms
import ../world/review { Tally, Verdict, Yardsticks }
import ./hindsight { Hindsight }

live yardsticks = Yardsticks(session.monsoon)

table Measure | title: Str              | meaning: Str {
  waste       | "Wasted waterings"      | "The crop would have gone five days without thirst anyway."
  thirst      | "Days of thirsty crops" | "One for each field, on each day that it ended thirsty."
}

fn Measure.of(self, tally: Tally) -> Int {
  if self == :waste { tally.wasted } else { tally.thirsty_days }
}

table Adviser | label: Str {
  you         | "Your advice"
  unchecked   | "Every draft approved unchecked"
  nobody      | "No advice at all"
}

// Running totals, from none of the judged days to all of them.
data Series { key adviser: Adviser, counts: List<Int> }

table comparison(verdict: Verdict) -> Str {
  :level                  => "did just the same as"
  :better                 => "did better than"
  :worse                  => "did worse than"
  :less_waste_more_thirst => "had less waste but more thirst than"
  :less_thirst_more_waste => "had less thirst but more waste than"
}

pub view Report() {
  live days = review.judged_days(session.today)
  live yours = review.running_totals(session.played)

  fn series(measure: Measure) -> List<Series> {
    [
      (Adviser.you, @yours),
      (Adviser.unchecked, @yardsticks.unchecked),
      (Adviser.nobody, @yardsticks.no_advice),
    ].map(((adviser, totals)) => Series {
      adviser,
      counts: totals[..@days + 1].map(tally => measure.of(tally)),
    })
  }

  <div class="report">
    if @days == 0 {
      <p class="empty">
        "A watering can only be judged after {farms.hindsight_days} days. Come back then."
      </p>
      <QuestionCounts/>
    } else {
      total = @yours[@days]
      <hgroup>
        <h2>
          if session.log.is_over() { "The season's review" } else { "The season so far" }
        </h2>
        <p class="verdict">
          "You {comparison(total.against(@yardsticks.no_advice[@days]))} giving no advice, and "
          "{comparison(total.against(@yardsticks.unchecked[@days]))} approving every draft unchecked."
        </p>
        <p class="span">
          "Monsoon {session.seed}, {calendar.short_date(calendar.first_advice_day)} to "
          "{calendar.short_date(calendar.first_advice_day + @days - 1)} · "
          "{total.waterings.with_noun("watering", "waterings")} in all"
        </p>
        <QuestionCounts/>
      </hgroup>
      <div class="measures">
        for measure in Measure.all { <MeasureCard measure={measure} lines={series(measure)}/> }
      </div>
      if session.log.is_over() { <Hindsight/> }
    }
  </div>
}

view QuestionCounts() {
  (asked, answered) = review.question_counts(session.played)

  <p class="questions muted">
    "{asked.with_noun("question", "questions")} asked and {answered} answered"
    if session.log.is_over() { "." } else { ", up to today." }
    " The two yardsticks ask none."
  </p>
}

fn Series.total(self) -> Int { @counts[@counts.size - 1] }

// The chart is 500 wide and 150 high, and `top` is the count at its top edge.
fn Series.path(self, top: Int) -> Text {
  points = List.filled_by(@counts.size, day => {
    y = 150.0 - 150.0 * F64(@counts[day]) / F64(top)
    "{day * 500 / (@counts.size - 1)},{y.to_fixed(1)}"
  })

  "M{points.join(" ")}"
}

view MeasureCard(measure: Measure, lines: List<Series>) {
  live top = max(1, lines.map(line => line.total()).max() else 0)

  <section id={measure.name} class="card measure">
    <header>
      <strong>"{lines[0].total()}"</strong>
      <hgroup><h3>{measure.title}</h3><p>{measure.meaning}</p></hgroup>
    </header>
    <svg viewBox="-3 -4 506 158" role="img" aria-label="{measure.title}, adding up day by day">
      <path class="area" d="{lines[0].path(@top)} V150Z"/>
      <path class="axis" d="M0 150H500"/>
      for line in lines {
        <path class="line {line.adviser.name}" d={line.path(@top)}/>
      }
    </svg>
    <dl>
      for line in lines {
        <dt>
          <svg viewBox="0 0 24 6" aria-hidden="true">
            <path class="line {line.adviser.name}" d="M0 3H24"/>
          </svg>
          {line.adviser.label}
        </dt>
        <dd>"{line.total()}"</dd>
      }
    </dl>
  </section>
}
