// The top of the page: the date, the season so far, and the button that moves time on.
import icons { Icon }
import ../commands
import ../rules/calendar
import ../session
import ./season_menu { NewSeason }

pub view Masthead() {
  var is_choosing = false

  <header class="masthead dark">
    <h1>"Water Today " <em>"or Wait"</em></h1>
    <SeasonStrip/>
    <p class="date" role="status">
      <strong>{calendar.long_date(session.today)}</strong>
      <small>{progress()}</small>
    </p>
    if not session.log.is_over() {
      // A double click mustn't run through noon and on into tomorrow.
      <button class="onward" on.click={if event.click_count < 2 { commands.move_on() }}>
        if session.log.awaits_noon() { "Wait for noon" } else { "End the day" }
        <Icon name={icons.arrow_right}/>
      </button>
    } else {
      <button class="onward" on.click={@is_choosing = true}>"Play again"</button>
    }
  </header>
  if @is_choosing { <NewSeason on.close={@is_choosing = false}/> }
}

fn progress() -> Text {
  if session.log.is_over() { return "The season is over" }
  number = session.today - calendar.first_advice_day + 1
  "{calendar.clock(session.log.hour)} · day {number} of {calendar.advice_days}"
}

// A bar for each day, as tall as the mean of the gauges that reported.
view SeasonStrip() {
  <svg
    class="strip"
    viewBox="0 0 {calendar.review_day + 1} 42"
    preserveAspectRatio="none"
    role="img"
    aria-label="The district's rain on each day so far"
  >
    <title>"The district's rain on each day so far"</title>
    for day in 0..calendar.review_day {
      <rect class="tick" class.past={day < session.today} x={day} y="40" width="0.7" height="2"/>
    }
    for day in 0..session.today {
      readings = session.log.trusted_readings(day)
      if readings.is_empty() {
        // Nothing is known, which mustn't look like a dry day.
        <rect class="tick unknown" x={day} width="0.7" height="39"/>
        continue
      }

      // A square root keeps a shower visible beside a downpour.
      mean = F64(readings.sum(reading => reading.mm)) / F64(readings.size)
      height = min(39.0, 5.0 * mean.sqrt())
      <rect class="fell" x={day} y={39.0 - height} width="0.7" height={height}/>
    }
    <rect class="now" x={session.today} width="0.5" height="42"/>
  </svg>
}
