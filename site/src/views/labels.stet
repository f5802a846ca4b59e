// Small pieces that several screens share.
import ../rules/district { Village }
import ../session
import ./shading { Shade }

pub view Chip(shade: Shade) {
  <span class="chip-figure tone-{shade.tone.name}" class.borrowed={shade.is_borrowed}>
    {shade.label()}
    if shade.is_borrowed { <small>" borrowed"</small> }
  </span>
}

pub view VillageLink(village: Village) {
  <button class="link" on.click={session.select(village)}>{village.label}</button>
}
