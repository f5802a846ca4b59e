// The district's map, with its layers and its key.
import extra/zoomable { Zoomable }
import ../rules/advice { Situation }
import ../rules/district { Village }
import ../rules/gauge_checks { Status }
import ../session
import ./outlines
import ./shading { Layer, Shade, Tone }

var layer = Layer.soil

pub view DistrictMap() {
  <section class="map" aria-label="Map">
    <header>
      <div class="segmented" role="group" aria-label="Layer">
        for choice in Layer.all {
          <button aria-pressed={@layer == choice} on.click={@layer = choice}>{choice.label}</button>
        }
      </div>
      <p class="muted">{@layer.caption}</p>
    </header>
    <Zoomable class="frame" label="Forty villages" most={4.0}>
      <svg class="district" viewBox="-6 -1 492 353">
        <defs>
          <pattern
            id="hatch"
            width="4"
            height="4"
            patternUnits="userSpaceOnUse"
            patternTransform="rotate(45)"
          >
            <rect class="hatch-line" width="1.3" height="4"/>
          </pattern>
        </defs>
        <g class="sheet">
          // All the land is drawn first, so that none covers the end of a neighbour's figure.
          for village in Village.all {
            <path
              class="land tone-{shade_of(village).tone.name}"
              d={outlines.borders[Int(village)]}
            />
          }
          for village in Village.all { <Territory village={village}/> }
          if session.selected is some(village) {
            <path class="selection" d={outlines.borders[Int(village)]}/>
          }
        </g>
      </svg>
    </Zoomable>
    <Key/>
  </section>
}

fn fields_of(village: Village) -> List<Situation> {
  village.fields().map(field => session.situations[field.id])
}

fn shade_of(village: Village) -> Shade {
  yesterday = session.surveyed.rain(village, session.today - 1)
  shading.of_village(@layer, fields_of(village), yesterday, session.dry_spells[Int(village)])
}

view Territory(village: Village) {
  live fields = fields_of(village)
  live shade = shade_of(village)

  <g
    id="map-{village.name}"
    class="village tone-{@shade.tone.name}"
    role="button"
    tabindex="0"
    aria-label="{village.label}: {@shade.spoken()}"
    on.click={session.select(village)}
    on.keydown.enter={session.select(village)}
    on.keydown.space.prevent={session.select(village)}
  >
    <path class="border" d={outlines.borders[Int(village)]}/>
    if @shade.marks.is_borrowed {
      <path class="hatching" fill="url(#hatch)" d={outlines.borders[Int(village)]}/>
    }
    <g transform="translate({village.x} {village.y})">
      <g class="upright">
        if village.has_gauge {
          <g transform="translate(0 -17)">
            <GaugeMark status={gauge_checks.status(session.log, village)}/>
          </g>
        }
        if session.log.workers_out.has(village) { <WorkerMark/> }
        <text class="name" y="-4">{village.label}</text>
        <text class="figure" class.hours={@layer == :power} y="5.5">{@shade.label()}</text>
        // No other layer says whether these estimates are borrowed or assumed.
        if @layer == :soil {
          for i, situation in @fields key i { <Tank situation={situation} x={i * 8 - 11}/> }
        }
      </g>
    </g>
  </g>
}

// How full one field's soil is thought to be.
view Tank(situation: Situation, x: Int) {
  live level = 10.0 * F64(situation.estimate.best) / F64(situation.field.planting.soil.capacity)

  <rect class="tank" x={x} y="8.5" width="6" height="10" rx="1"/>
  <rect
    class="water"
    class.low={situation.days_left() <= 1}
    x={x}
    y={18.5 - @level}
    width="6"
    height={@level}
    rx="1"
  />
}

view WorkerMark() {
  <g class="worker" transform="translate(19 12)">
    <circle r="5.5"/>
    <path d="M0 -3.6a1.5 1.5 0 1 0 .01 0ZM-2.8 3a2.8 3 0 0 1 5.6 0Z"/>
  </g>
}

table sign(status: Status) -> Str {
  :reporting                 => "✓"
  :silent(_)                 => "?"
  :reads_zero or :reads_high => "!"
  :silenced                  => "×"
}

view GaugeMark(status: Status) {
  <g
    class="gauge"
    class.fine={status is :reporting}
    class.odd={status is :reads_zero | :reads_high}
  >
    <circle r="4.6"/>
    <text y="2.4">{sign(status)}</text>
  </g>
}

const gauge_key: List<(Status, Text)> = [
  (:reporting, "Gauge reporting"), (:silent(1), "Silent"), (:reads_zero, "Odd readings"),
  (:silenced, "Silenced"),
]

view Key() {
  <ul class="key">
    for tone in Tone.all if tone.layer == @layer {
      <li><span class="swatch tone-{tone.name}"></span>{tone.label}</li>
    }
    if @layer is :soil | :rain | :dry_spell {
      <li>
        <span class="swatch tone-unknown borrowed"></span>"≈ Uses rain borrowed from neighbours"
      </li>
    }
    if @layer is :soil | :dry_spell { <li>"A figure that ends with ? rests on assumed rain"</li> }
  </ul>
  <ul class="key">
    for (status, label) in gauge_key key label {
      <li>
        <svg viewBox="-5 -5 10 10" aria-hidden="true"><GaugeMark status={status}/></svg>{label}
      </li>
    }
    if @layer == :soil {
      <li><span class="swatch tank-swatch"></span>"Water in each field"</li>
    }
  </ul>
}
