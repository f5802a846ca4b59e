// A field's water over time: the estimate and its range, and the truth once the season is over.
import ../rules/calendar
import ../rules/district { Field }
import ../session

const width = 420
const soil_top = 8
const soil_height = 60
const caption_height = 12

// The mornings that are drawn, and the soil that they're drawn against.
data Frame { first: Int, last: Int, capacity: Int }

fn Frame.x(self, day: Int) -> Int { (day - @first) * width / (@last - @first) }

fn Frame.y(self, water: Int) -> F64 {
  F64(soil_top + soil_height) - F64(water * soil_height) / F64(@capacity)
}

fn Frame.points(self, water: fn(Int) -> Int) -> List<Text> {
  List.filled_by(@last - @first + 1, i => "{@x(@first + i)},{@y(water(@first + i)).to_fixed(1)}")
}

fn Frame.line(self, water: fn(Int) -> Int) -> Text { "M{@points(water).join(" ")}" }

fn Frame.band(self, low: fn(Int) -> Int, high: fn(Int) -> Int) -> Text {
  "M{(@points(high) + @points(low).reversed()).join(" ")}Z"
}

// A level line for each chosen morning, from half a day before it to half a day after.
fn Frame.spans(self, is_chosen: fn(Int) -> Bool) -> Text {
  y = soil_top + soil_height / 2
  var path = ""
  for day in @first..=@last {
    if not is_chosen(day) { continue }
    (before, after) = (@x(max(@first, day - 1)), @x(min(@last, day + 1)))
    path.add("M{(before + @x(day)) / 2},{y} {(@x(day) + after) / 2},{y}")
  }

  path
}

fn captions(borrowed_days: Str, assumed_days: Str) -> List<Text> {
  var lines = List<Text>()
  if not borrowed_days.is_empty() { lines.push("≈ Hatched estimates use borrowed rain") }
  if not assumed_days.is_empty() { lines.push("Dotted estimates use assumed rain") }
  lines
}

pub view WaterChart(field: Field) {
  live frame = Frame {
    first: if session.log.is_over() { 0 } else { max(0, session.today - 21) },
    last: session.today,
    capacity: field.planting.soil.capacity,
  }

  live estimates =
    List.filled_by(session.today + 1, day => session.surveyed.estimate(field.id, day))

  // Today's marks don't cover earlier mornings, since a measurement or a filling clears them.
  live borrowed_days = @frame.spans(day => @estimates[day].is_borrowed())
  live assumed_days = @frame.spans(day => @estimates[day].is_assumed())
  live notes = captions(@borrowed_days, @assumed_days)

  <svg
    class="water-chart"
    viewBox="-4 0 {width + 8} {70 + caption_height * max(1, @notes.size)}"
    role="img"
    aria-label="The water in {field.farmer}'s field {@notes.join(". ")}"
  >
    <defs>
      <pattern
        id="hatch-{field.id}"
        width="5"
        height="5"
        patternUnits="userSpaceOnUse"
        patternTransform="rotate(45)"
      >
        <rect class="hatch-line" width="1" height="5"/>
      </pattern>
      <pattern id="dots-{field.id}" width="5" height="7.5" patternUnits="userSpaceOnUse">
        <circle class="dot" cx="2.5" cy="4" r="1.15"/>
      </pattern>
    </defs>
    <rect class="soil" y={soil_top} width={width} height={soil_height}/>
    <path
      class="borrowed-days"
      d={@borrowed_days}
      stroke="url(#hatch-{field.id})"
      stroke-width={soil_height}
    />
    <path
      class="assumed-days"
      d={@assumed_days}
      stroke="url(#dots-{field.id})"
      stroke-width={soil_height}
    />
    <path class="thirst" d={@frame.band(_ => 0, day => field.planting.thirst_line(day))}/>
    <path class="range" d={@frame.band(day => @estimates[day].low, day => @estimates[day].high)}/>
    <path class="best" d={@frame.line(day => @estimates[day].best)}/>
    if session.log.is_over() {
      <path
        class="truth"
        d={@frame.line(day => session.played.farms[field.id].morning_water(day))}
      />
    }
    for day in @frame.first..@frame.last {
      pumped = session.surveyed.pumped(field.id, day)
      if pumped.mm > 0 {
        <circle
          class="pump"
          class.guessed={pumped.least == 0}
          cx={@frame.x(day + 1)}
          cy="3.5"
          r="2.6"
        />
      }
    }
    <text y="80">{calendar.short_date(@frame.first)}</text>
    for i, note in @notes key i {
      <text y={80 + caption_height * i} x={width / 2} text-anchor="middle">{note}</text>
    }
    <text y="80" x={width} text-anchor="end">{calendar.short_date(@frame.last)}</text>
  </svg>
}

pub view WaterChartKey() {
  <ul class="key">
    <li>
      <svg viewBox="0 0 12 12">
        <rect class="range" width="12" height="12"/><path class="best" d="M0 6H12"/>
      </svg>
      "Estimate and range"
    </li>
    <li><svg viewBox="0 0 12 12"><rect class="thirst" width="12" height="12"/></svg>"Thirsty"</li>
    <li><svg viewBox="0 0 12 12"><circle class="pump" cx="6" cy="6" r="3"/></svg>"Watered"</li>
    <li>
      <svg viewBox="0 0 12 12"><circle class="pump guessed" cx="6" cy="6" r="3"/></svg>
      "Probably watered"
    </li>
    if session.log.is_over() {
      <li>
        <svg viewBox="0 0 12 12"><path class="truth" d="M0 6H12"/></svg>"What was really there"
      </li>
    }
  </ul>
}
