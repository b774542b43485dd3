// The parts of the drawing that have no letters on them.
import ./layout { half_leg }

// The chest dips to the cut at `chest_x`, where it's just as wide as a leg. That's where the last
// foot arrives, so the extra leg has something to hang from.
pub view Body(chest_x: Int) {
  (withers, middle) = (chest_x - 20, (chest_x + 30) / 2)
  back = "M50 -326 Q{middle} -352 {withers} -326"
  chest = "C{chest_x + 70} -320 {chest_x + 125} -230 {chest_x + 120} -130 C{chest_x + 116} -60 {chest_x + 76} -12 {chest_x + half_leg} 0"
  belly = "{chest_x - half_leg} 0 C{chest_x - 90} -14 {middle + 30} -84 -{half_leg} -104"
  rump = "C-88 -170 -88 -308 50 -326"

  <path class="skin" d="{back} {chest} L{belly} {rump} Z"/>
  <path class="line" d="{back} {chest} M{belly} {rump}"/>
  <path class="blanket outlined" d="{back} V-284 Q{middle} -262 50 -284 Z"/>
  <path class="braid" d="M58 -296 Q{middle} -276 {withers - 8} -296"/>
}

pub view Head(x: Int) {
  <g transform="translate({x} -212)">
    <g transform="translate(174 -112) rotate(18)">
      <circle class="ivory outlined" r="30"/>
      <path class="blanket" d="M0 -28 C-22 -14 -22 14 0 28 C-6 14 -6 -14 0 -28 Z"/>
      <path class="teal" d="M0 -28 C28 -18 28 18 0 28 C10 14 10 -14 0 -28 Z"/>
    </g>
    <path
      class="skin outlined"
      d="M-70 -70 C-40 -125 60 -125 92 -55 C108 -20 110 30 140 38 C170 44 182 0 162 -78 Q182 -76 198 -92 C226 -30 228 70 160 92 C120 104 92 92 74 76 C60 104 20 114 -20 100 C-70 82 -95 -20 -70 -70 Z"
    />
    <path
      class="crease"
      d="M130 48 Q124 60 128 72 M152 50 Q156 62 162 70 M174 30 Q184 34 192 42 M181 2 Q190 1 199 3"
    />
    <path
      class="ivory outlined"
      d="M58 52 C74 100 104 122 146 122 C108 144 56 120 38 66 Q44 52 58 52 Z"
    />
    <circle class="blush" cx="26" cy="22" r="17"/>
    <ellipse class="ivory outlined" cx="46" cy="-24" rx="14" ry="16"/>
    <circle class="ink" cx="42" cy="-18" r="7"/>
    <path class="line" d="M30 -54 Q46 -66 62 -54"/>
    <path
      class="skin outlined"
      d="M-18 -66 C-50 -118 -140 -100 -146 -26 C-150 34 -112 112 -64 116 C-28 118 -10 70 -12 30"
    />
    <path
      class="blush"
      d="M-32 -46 C-56 -86 -120 -76 -125 -22 C-128 24 -100 88 -66 93 C-40 94 -26 30 -32 -46 Z"
    />
    <g transform="translate(24 -106) rotate(10)">
      <path class="blanket outlined" d="M-30 4 L-21 -42 H21 L30 4 Q0 14 -30 4 Z"/>
      <path class="line" d="M0 -42 Q-30 -54 -35 -26"/>
      <circle class="gold outlined" cx="-35" cy="-22" r="6"/>
    </g>
  </g>
}

// The mouse stands on the spare tub, and is left hanging from the tail when that slides away.
pub view TailAndMouse() {
  <path class="line tail" d="M-62 -236 C-108 -220 -112 -150 -104 -90"/>
  <path class="ink" d="M-104 -98 C-116 -84 -112 -70 -102 -60 C-94 -72 -94 -86 -104 -98 Z"/>
  <g transform="translate(-88 0)">
    <path
      class="line"
      d="M-10 -12 C-30 -6 -44 -20 -34 -32 M-6 -30 L-14 -62 M-5 -8 V-2 H-10 M6 -8 V-2 H11"
    />
    <ellipse class="mouse outlined" cy="-21" rx="13" ry="15"/>
    <path class="mouse outlined" d="M-6 -42 C-6 -56 12 -56 26 -42 C14 -30 -6 -30 -6 -42 Z"/>
    <circle class="blush outlined" cx="1" cy="-56" r="8"/>
    <circle class="ink" cx="12" cy="-44" r="2"/>
    <circle class="ink" cx="26" cy="-42" r="3"/>
  </g>
}

// A circus tub, which makes up the distance from a foot to the floor.
pub view Tub(top: Int, floor: Int) {
  <path class="blanket outlined" d="M-34 {top} H34 L38 {floor} H-38 Z"/>
  <path class="ivory" d="M-21 {top} H-7 L-8 {floor} H-23 Z M7 {top} H21 L23 {floor} H8 Z"/>
  <path class="line" d="M-38 {floor} H38"/>
  <rect class="gold outlined" x="-38" y={top} width="76" height="11" rx="4"/>
}

// Every piece has three half beads along the cut. Where two pieces meet they make an anklet, and on
// a top that stands alone they pass for toenails.
pub view HalfBeads(y: Int, is_above: Bool) {
  sweep = if is_above { 1 } else { 0 }

  for left in [-26, -7, 12] {
    <path class="ivory" d="M{left} {y} a7 8 0 0 {sweep} 14 0 Z"/>
  }
}
