// The shapes of six kinds of beetle. Each is 40 by 60, and takes the color of the text around it.
import ../rules/names

pub type Shape = ground | longhorn | weevil | round | jewel | rove

// A beetle's shape follows the family on its lot's paperwork.
pub fn shape_for(label: Str) -> Shape {
  match names.group_of(label) else "" {
    "Cerambycidae" | "Disteniidae" => :longhorn
    "Curculionidae" | "Brentidae" | "Attelabidae" => :weevil
    "Scarabaeidae" | "Chrysomelidae" | "Coccinellidae" | "Dytiscidae" | "Histeridae" => :round
    "Buprestidae" | "Elateridae" => :jewel
    "Staphylinidae" => :rove
    else => :ground
  }
}

// The page draws this once, and each beetle refers to it, as in `<use href="#beetle-weevil"/>`.
pub view Shapes() {
  <svg class="shapes" aria-hidden="true">
    <defs>
      for shape in Shape.all {
        <g id="beetle-{shape.name}" transform="translate(20)">
          <RightHalf shape={shape}/>
          <g transform="scale(-1 1)"><RightHalf shape={shape}/></g>
          <ellipse cx="-3" cy="33" rx="1.3" ry="5" fill="#fff" opacity=".25"/>
          <circle class="pin" cx="2.5" cy="29" r="1.5"/>
        </g>
      }
    </defs>
  </svg>
}

view RightHalf(shape: Shape) {
  match shape {
    :ground => {
      <path class="limbs" d="M2 9 7 5l4-4M4 19l6-2 2-6M4 27l9 1 4 7M4 33l9 7 1 11 3 5M1.5 7l1-3"/>
      <path class="body" d="M-.2 6c3 0 4 3 3.5 8 3 0 3.5 2 3 4L4 24c4 0 5 4 5 11 0 9-4 16-9.2 17z"/>
      <path class="front" d="M-.2 6c3 0 4 3 3.5 8 3 0 3.5 2 3 4L4 24H-.2z"/>
      <path class="grooves" d="M0 24v28M3 26v20M6 27v15"/>
    }
    :longhorn => {
      <path
        class="limbs"
        d="M1.5 13C5 0 17 0 18 18s-1 26-3 33M4 21l5-1 2-5M4 29l7 2 2 6M4 36l6 7v9l2 4"
      />
      <path
        class="body"
        d="M-.2 11c3 0 3.5 2 3.2 6l1.5 1 1.5 3-2 3c2.5 0 3 2 2.7 6L5 49c-.5 4-3 5-5.2 4z"
      />
      <path class="front" d="M-.2 11c3 0 3.5 2 3.2 6l1.5 1 1.5 3-2 3H-.2z"/>
      <path class="grooves" d="M0 24v29"/>
      <path class="bands" d="m1 34 5-2M1 43l4-1"/>
    }
    :weevil => {
      <path class="limbs" d="m1 9 6 2 2-6M5 23l7-2 3-7M6 31l8 2 3 7M6 40l7 5 1 10"/>
      <path
        class="body"
        d="M-.2 3h1.7v11c2 1 2 3 2 4 3 2 3.5 6 3 9 3 1 4 5 4 10 0 9-6 16-10.7 16z"
      />
      <path class="front" d="M-.2 3h1.7v11c2 1 2 3 2 4 3 2 3.5 6 3 9H-.2z"/>
      <path class="grooves" d="M0 27v26"/>
      <path class="pits" d="M3.5 31v17M7 31v12"/>
    }
    :round => {
      <path class="limbs" d="m3 13 4-4 2-3M7 21l7-3 1-7M9 30l7 2 2 7M8 40l7 6-1 10"/>
      <path class="body" d="M-.2 10c4 0 5 3 5 6 4 1 6 5 6 9 1.5 2 2 6 2 10 0 10-6 16-13 16z"/>
      <path class="front" d="M-.2 10c4 0 5 3 5 6 4 1 6 5 6 9l-11 1z"/>
      <path class="grooves" d="M0 26v25M5 28q2 10-1 19"/>
    }
    :jewel => {
      <path class="limbs" d="m3 9 4-2 3-4M5 18l6-1 2-5M6 26l6 2 2 6M5 35l7 6v9"/>
      <path class="body" d="M-.2 7c4 0 4.5 2 4.5 5 2 2 3 5 3 8 1.5 4 1 11 .5 16C7 45 3 54-.2 56z"/>
      <path class="front" d="M-.2 7c4 0 4.5 2 4.5 5 2 2 3 5 3 8l-7.5 1z"/>
      <path class="grooves" d="M0 21v35"/>
      <path class="bands" d="M4.5 24q1 12-2 24"/>
    }
    :rove => {
      <path class="limbs" d="m2 8 5-3 5-2M3 18l6-1 3-5M4 25l8 2 3 6M4 30l7 8 1 10M1 54l2 4"/>
      <path class="body" d="M-.2 6c5 0 5 6 2.5 8 3 0 3 6 1.5 8 2 0 2 4 2 9H4.5c1 9 0 19-4.7 25z"/>
      <path class="front" d="M-.2 6c5 0 5 6 2.5 8 3 0 3 6 1.5 8h-4zM-.2 31h4.7c1 9 0 19-4.7 25z"/>
      <path class="grooves" d="M0 22v9M0 36h5M0 41h4.6M0 46h4M0 51h2.6"/>
    }
  }
}
