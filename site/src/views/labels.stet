// Small pieces that several screens share.
import ../rules/advice { Situation }
import ../rules/district { Village }
import ../session
import ./shading

// How long a field will last, and whether that rests on anything but its own gauge.
pub view Chip(situation: Situation) {
  live shade = shading.of_soil(situation)

  <span class="chip-figure tone-{@shade.tone.name}" class.borrowed={@shade.is_borrowed}>
    {@shade.label()}
    if situation.days_left() > 0 { " left" }
    if @shade.is_borrowed {
      <small>" borrowed rain"</small>
    } else if situation.estimate.basis.assumed_days > 0 {
      <small>" assumed rain"</small>
    }
  </span>
}

pub view VillageLink(village: Village) {
  <button class="link" on.click={session.select(village)}>{village.label}</button>
}
