// The picture is two rigid sheets, as it would be on paper. Sliding moves the lower one and
// redraws nothing, so both poses have to show the same letters.
import ./draft { Spot }
import ./figure { Body, HalfBeads, Head, TailAndMouse, Tub }
import ./layout { Frame, frame_for, half_leg, letter_y, piece_length, place_x, stride }
import ./legs { Side }
import ./scene { Scene }

// The sheets run on past the frame, so that they fill a box of any shape.
const far = 1500

pub view Picture(scene: Scene, selected: Spot? = none, ...svg) {
  (draft, shift) = (scene.draft, scene.shift)
  frame = frame_for(draft)
  chest_x = place_x(draft.legs.size)

  <svg class="picture" viewBox="{frame.left} {frame.top} {frame.width} {frame.height}" ...>
    <g class="sheet">
      <Tent middle={frame.left + frame.width / 2}/>
      <TailAndMouse/>
      <Body chest_x={chest_x}/>
      <Head x={chest_x + 122}/>
      for place, leg in draft.legs key place {
        <g
          class="piece top"
          class.selected={selected == Spot { leg: place, side: :top }}
          transform="translate({place_x(place)} 0)"
        >
          <Top letters={leg.top}/>
        </g>
      }
    </g>
    <g class="strip" style.translate="{shift * F64(stride)}px">
      <Ring floor={frame.floor}/>
      <Handle x={chest_x + 170} y={frame.floor / 2}/>
      <g transform="translate({place_x(-1)} 0)"><Tub top={1} floor={frame.floor}/></g>
      for place, leg in draft.legs key place {
        <g
          class="piece foot"
          class.selected={selected == Spot { leg: place, side: :foot }}
          transform="translate({place_x(place)} 0)"
        >
          <Foot letters={leg.foot} floor={frame.floor}/>
        </g>
      }
    </g>
    <path class="cut" d="M{-far} 0 H{far}"/>
    for place in 0..=draft.legs.size {
      <g
        class="number"
        class.absent={place == draft.legs.size and shift < 0.5}
        transform="translate({place_x(place)} {frame.floor + 31})"
      >
        <circle r="19"/>
        <text>"{place + 1}"</text>
      </g>
    }
  </svg>
}

view Tent(middle: Int) {
  <rect class="tent" x={-far} y={-far} width={2 * far} height={far}/>
  for ray in 0..8 {
    <path
      class="ray"
      transform="translate({middle} 0) rotate({22.5 * F64(ray) - 78.75})"
      d="M0 0 L-148 {-far} H148 Z"
    />
  }
}

view Ring(floor: Int) {
  <rect class="wall" x={-far} width={2 * far} height={floor}/>
  <rect class="floor" x={-far} y={floor} width={2 * far} height={far}/>

  // These spots are out of step with the legs, so that the whole strip is seen to move.
  <path class="spots" d="M{-far} {floor - 22} H{far}"/>
}

view Handle(x: Int, y: Int) {
  <g class="handle" transform="translate({x} {y})">
    <rect class="gold outlined" x="-48" y="-24" width="96" height="48" rx="24"/>
    <path class="line" d="M-28 0 H28 M-18 -10 L-28 0 L-18 10 M18 -10 L28 0 L18 10"/>
  </g>
}

view Top(letters: Str) {
  hip = -max(piece_length(letters.size), 136)

  <path class="skin" d="M{-half_leg} 0 V{hip} H{half_leg} V0 Z"/>
  <path class="line" d="M{-half_leg} 0 V{hip + 24} M{half_leg} 0 V{hip + 24}"/>
  <HalfBeads y={0} is_above={true}/>
  <Letters letters={letters} side={:top}/>
}

view Foot(letters: Str, floor: Int) {
  sole = piece_length(letters.size)
  outline = "M{-half_leg} 0 V{sole - 34} Q{-half_leg} {sole - 16} -35 {sole} H35 Q{half_leg} {sole - 16} {half_leg} {sole - 34} V0"

  <Tub top={sole} floor={floor}/>
  <path class="skin outlined" d={outline}/>
  <HalfBeads y={0} is_above={false}/>
  <HalfBeads y={sole - 2} is_above={true}/>
  <Letters letters={letters} side={:foot}/>
}

view Letters(letters: Str, side: Side) {
  rows = max(letters.size, 1)
  (first, last) = (letter_y(side, 0, rows), letter_y(side, rows - 1, rows))

  <rect class="spotlight" x="-24" y={first - 18} width="48" height={last - first + 36} rx="10"/>
  if letters.is_empty() { <text class="unchosen" y={first}>"?"</text> }
  for index, letter in letters.upper_ascii().bytes key index {
    <text class="letter" y={letter_y(side, index, letters.size)}>"{Char(letter)}"</text>
  }
}
