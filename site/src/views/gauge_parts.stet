// A village's recent rain, and the two things that the adviser can do about it.
import icons { Icon }
import ../rules/calendar
import ../rules/district { Village }
import ../session
import ./phrases
import ./shading

// What a gauge sent on each recent day. Silence is a dash, and never a number.
pub view Reported(gauge: Village, days: Int) {
  <div class="days reported">
    for day in session.today - days..session.today {
      if session.log.reported(gauge, day) is some(mm) {
        if session.log.is_set_aside(gauge, day) {
          <s data-tip="{calendar.short_date(day)}: {mm} mm, set aside">"{mm}"</s>
        } else {
          <span
            class="tone-{shading.rain_tone(mm).name}"
            data-tip="{calendar.short_date(day)}: {mm} mm"
          >
            "{mm}"
          </span>
        }
      } else {
        <span class="silent" data-tip="{calendar.short_date(day)}: no report">"–"</span>
      }
    }
  </div>
}

// A heading for a column of `Reported`, whose tooltips need a mouse.
pub view Dates(days: Int) {
  <div class="days dates">
    for day in session.today - days..session.today { <small>{calendar.short_date(day)}</small> }
  </div>
}

// The last week's readings, over the rain that the estimates use.
pub view RainWeek(village: Village) {
  <div class="rain-week">
    <small>"Rain, mm"</small>
    <div class="days">
      for day in session.today - 7..session.today {
        <small>{calendar.weekday(day).first_bytes(3)}</small>
      }
    </div>
    if village.has_gauge {
      <small>"Gauge said"</small>
      <Reported gauge={village} days={7}/>
    }
    <small>"Desk uses"</small>
    <div class="days used">
      for day in session.today - 7..session.today {
        fell = session.surveyed.rain(village, day)
        shade = shading.of_rain(fell)
        <span class="tone-{shade.tone.name}" class.borrowed={shade.marks.is_borrowed}>
          {phrases.desk_uses(fell)}
        </span>
      }
    </div>
  </div>
}

pub view GaugeButtons(village: Village) {
  if not session.log.is_over() {
    <div class="row buttons">
      <WorkerButton village={village}/>
      if village.has_gauge { <SilenceButton gauge={village}/> }
    </div>
  }
}

view SilenceButton(gauge: Village) {
  live is_silenced = session.log.is_silenced(gauge)
  live words = if @is_silenced { "Trust gauge" } else { "Silence gauge" }

  <button
    class="small"
    aria-label="{@words}: {gauge.label}"
    on.click={session.play([if @is_silenced { :trust(gauge) } else { :silence(gauge) }])}
  >
    <Icon name={if @is_silenced { icons.bell } else { icons.bell_off }}/>{@words}
  </button>
}

view WorkerButton(village: Village) {
  live is_going = session.log.workers_out.has(village)
  live is_free = session.log.has_free_worker()
  live words = if @is_going {
    "Recall worker"
  } else if @is_free {
    "Send worker"
  } else if session.log.is_noon() {
    "Too late today"
  } else {
    "No worker free"
  }

  <button
    class="small"
    class.going={@is_going}
    aria-label="{@words}: {village.label}"
    disabled={not @is_going and not @is_free}
    on.click={session.play([
      if @is_going { :recall_worker(village) } else { :send_worker(village) },
    ])}
  >
    <Icon name={icons.bike}/>{@words}
  </button>
}
