// Drawings of pinned beetles.
import ../rules/names
import ../rules/specimen { Specimen }
import ./shapes { Shape }

// A larger heap is drawn this far, and the rest is given as a number.
pub const most_drawn = 120

// Thousands of drawings take seconds to appear, so a screen's trays share about this many.
const most_on_screen = 1000

// How many beetles to draw in each of a screen's trays.
pub fn share_of_drawings(trays: Int) -> Int {
  (most_on_screen / max(trays, 1)).clamp(1, most_drawn)
}

// A name has the same color on every screen. A beetle that's only known by its family is drab.
fn chroma_and_hue(name: Str) -> (F64, Int) {
  if names.is_unidentified(name) { return (0.025, 70) }
  var hue = 0
  for byte in name.bytes { hue = (hue * 285 + Int(byte)) % 359 }
  (0.125, hue)
}

pub view Beetle(specimen: Specimen, shape: Shape) {
  (chroma, hue) = chroma_and_hue(specimen.name)

  <svg
    class="beetle"
    viewBox="0 0 40 60"
    aria-hidden="true"
    style.color="oklch(0.55 {chroma} {hue})"
  >
    // Museums pin a red label under a primary type, and a yellow one under a paratype.
    if specimen.status != :ordinary {
      <rect
        class="type-label"
        class.red={specimen.status.is_primary}
        x="1"
        y="20"
        width="38"
        height="20"
      />
    }
    <use href="#beetle-{shape.name}"/>
  </svg>
}

pub view Logo() {
  <svg class="logo" viewBox="0 0 40 60" aria-hidden="true"><use href="#beetle-round"/></svg>
}

// Says how many of `count` beetles weren't drawn.
pub view Undrawn(count: Int, drawn: Int = most_drawn) {
  if count > drawn {
    <small class="undrawn">"+{(count - drawn).with_commas()}"</small>
  }
}

// A tray of alike beetles, where a click picks all of them as far as that one. It's a shortcut for
// the pointer, since a field or a button beside it does the same.
pub view Picker(
  specimen: Specimen,
  shape: Shape,
  count: Int,
  picked: Int = 0,
  picked_as: Specimen? = none,
  on.pick: Int,
) {
  <div class="pins picker" aria-hidden="true">
    for number in 1..=min(count, most_drawn) {
      <span
        class="pick"
        role="presentation"
        class.picked={number <= picked}
        title="Pick {number}"
        on.click={on.pick(number)}
      >
        <Beetle
          specimen={if number <= picked { picked_as else specimen } else { specimen }}
          shape={shape}
        />
      </span>
    }
    <Undrawn count={count}/>
  </div>
}
