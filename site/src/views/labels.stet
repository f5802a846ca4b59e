// Small pieces that several screens share.
import ../rules/advice { Situation }
import ../rules/district { Field, Village }
import ../session
import ./shading

// How long a field will last, and whether that rests on anything but its own gauge.
pub view Chip(situation: Situation) {
  live shade = shading.of_soil(situation)

  <span class="chip-figure tone-{@shade.tone.name}" class.borrowed={@shade.marks.is_borrowed}>
    {@shade.label()}
    if @shade.marks.is_assumed { <small>" assumed rain"</small> }
    if @shade.marks.is_borrowed { <small>" borrowed rain"</small> }
  </span>
}

pub view VillageLink(village: Village) {
  <button class="link" on.click={session.select(village)}>{village.label}</button>
}

pub view Farmer(field: Field) {
  <div class="farmer">
    <span>{field.farmer}</span>" "<small><VillageLink village={field.village()}/></small>
  </div>
}
