// A field's water over time: the estimate and its range, and the truth once the season is over.
import ../rules/calendar
import ../rules/district { Field }
import ../session

const width = 420
const soil_top = 8
const soil_height = 60

// The mornings that are drawn, and the soil that they're drawn against.
data Frame { first: Int, last: Int, capacity: Int }

fn Frame.x(self, day: Int) -> Int { (day - @first) * width / (@last - @first) }

fn Frame.y(self, water: Int) -> F64 {
  F64(soil_top + soil_height) - F64(water * soil_height) / F64(@capacity)
}

fn Frame.points(self, water: fn(Int) -> Int) -> List<Text> {
  List.filled_by(@last - @first + 1, i => "{@x(@first + i)},{@y(water(@first + i)).to_fixed(1)}")
}

fn Frame.line(self, water: fn(Int) -> Int) -> Text { "M{@points(water).join(" ")}" }

fn Frame.band(self, low: fn(Int) -> Int, high: fn(Int) -> Int) -> Text {
  "M{(@points(high) + @points(low).reversed()).join(" ")}Z"
}

pub view WaterChart(field: Field) {
  live frame = Frame {
    first: if session.log.is_over() { 0 } else { max(0, session.today - 21) },
    last: session.today,
    capacity: field.planting.soil.capacity,
  }

  live estimates =
    List.filled_by(session.today + 1, day => session.surveyed.estimate(field.id, day))

  <svg
    class="water-chart"
    viewBox="-4 0 {width + 8} 82"
    role="img"
    aria-label="The water in {field.farmer}'s field"
  >
    <rect class="soil" y={soil_top} width={width} height={soil_height}/>
    <path class="thirst" d={@frame.band(_ => 0, day => field.planting.thirst_line(day))}/>
    <path class="range" d={@frame.band(day => @estimates[day].low, day => @estimates[day].high)}/>
    <path class="best" d={@frame.line(day => @estimates[day].best)}/>
    if session.log.is_over() {
      <path
        class="truth"
        d={@frame.line(day => session.played.farms[field.id].morning_water(day))}
      />
    }
    for day in @frame.first..@frame.last {
      pumped = session.surveyed.pumped(field.id, day)
      if pumped.mm > 0 {
        <circle
          class="pump"
          class.guessed={pumped.least == 0}
          cx={@frame.x(day + 1)}
          cy="3.5"
          r="2.6"
        />
      }
    }
    <text y="80">{calendar.short_date(@frame.first)}</text>
    <text y="80" x={width} text-anchor="end">{calendar.short_date(@frame.last)}</text>
  </svg>
}

pub view WaterChartKey() {
  <ul class="key">
    <li>
      <svg viewBox="0 0 12 12">
        <rect class="range" width="12" height="12"/><path class="best" d="M0 6H12"/>
      </svg>
      "Estimate and range"
    </li>
    <li><svg viewBox="0 0 12 12"><rect class="thirst" width="12" height="12"/></svg>"Thirsty"</li>
    <li><svg viewBox="0 0 12 12"><circle class="pump" cx="6" cy="6" r="3"/></svg>"Watered"</li>
    <li>
      <svg viewBox="0 0 12 12"><circle class="pump guessed" cx="6" cy="6" r="3"/></svg>
      "Probably watered"
    </li>
    if session.log.is_over() {
      <li>
        <svg viewBox="0 0 12 12"><path class="truth" d="M0 6H12"/></svg>"What was really there"
      </li>
    }
  </ul>
}
