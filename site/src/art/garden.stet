// The scenery. The ground is at y = 0, with 290 of sky above it and 90 of earth below.
import ./look { Limb, cream, gold, green, plum, red }

// `daytime` goes from 0 in the morning to 1 at supper time.
pub view Backdrop(daytime: F64) {
  <svg class="backdrop" viewBox="-1400 -290 2800 380" aria-hidden="true">
    <g
      class="sun"
      transform="translate({-330.0 + 900.0 * daytime} {-240.0 + 110.0 * daytime * daytime})"
    >
      <circle r="48" fill={gold} opacity="0.25"/>
      <circle r="33" fill={gold}/>
    </g>
    for (x, y) in [(-1100, -220), (-640, -235), (-120, -225), (400, -240), (760, -200)] key x {
      <path
        d="M{x} {y}q0 -20 24 -18q12 -26 42 -10q30 -8 32 14q18 0 16 14z"
        fill="white"
        opacity="0.8"
      />
    }
    <path d="M-1400 -70q300 -110 620 -30t640 -10t700 -10t840 20v100h-2800z" fill="#c5dba6"/>
    <path d="M-1400 -60q400 20 760 -10t700 20t640 -20t700 10v60h-2800z" fill="#a9cc86"/>
    <g transform="translate(-640 -58)"><Cottage/></g>
    for (x, y) in [(-1010, -48), (-790, -56), (690, -56), (1040, -66)] key x {
      <g transform="translate({x} {y})"><AppleTree/></g>
    }
    <path d="M-1400 -34h2800 M-1400 -20h2800" stroke="#efe3c2" stroke-width="4"/>
    <path d="M-1400 -25h2800" stroke="#efe3c2" stroke-width="40" stroke-dasharray="7 39"/>
    <rect x="-1400" width="2800" height="90" fill="#77523c"/>
    for i in 0..56 {
      <ellipse
        cx={i * 50 - 1400 + i * i % 23}
        cy={24 + i * 37 % 60}
        rx={3 + i % 4}
        ry="2.5"
        fill="#8d6850"
      />
    }
    <path d="M-1400 -8h2800v14{"q-14 12 -28 0".repeat(100)}z" fill="#7db35f"/>
  </svg>
}

view Cottage() {
  <path d="M22 -112h15v40h-15z" fill="#b9785d"/>
  <path d="M-56 0v-62h112v62z" fill={cream}/>
  <path d="M-70 -56q20 -44 70 -52q50 8 70 52z" fill="#dcb36a"/>
  <path d="M-12 0v-30q12 -16 24 0v30z" fill="#cf7565"/>
  <path d="M-44 -42h20v20h-20z M24 -42h20v20h-20z" fill="#a6c9de"/>
}

view AppleTree() {
  <path d="M-7 0l2 -50h10l2 50z" fill="#a5805f"/>
  <path d="M-30 -40q-32 -22 -6 -48q4 -32 38 -28q32 -2 36 30q24 28 -10 46z" fill="#8cba74"/>
  for (x, y) in [(-22, -62), (4, -94), (22, -66)] key x {
    <circle cx={x} cy={y} r="5" fill={red} opacity="0.8"/>
  }
}

// The turnip is centered on the origin. While it's held, one leaf stretches to the parent's hands.
pub view Turnip(is_held: Bool) {
  <g class="lean">
    for angle in [58, -38, 32, -14, 8] {
      <g transform="translate(0 -70) rotate({angle})">
        <path
          d="M-4 0v-44q-30 -12 -20 -36q-14 -22 4 -38q0 -26 20 -34q20 8 20 34q18 16 4 38q10 24 -20 36v44z"
          fill={if angle is 32 | -14 { "#78b25e" } else { green }}
        />
        <path
          d="M0 -40v-92 M0 -62l-12 -12 M0 -82l12 -14 M0 -102l-10 -12"
          fill="none"
          stroke="#c9e3a8"
        />
      </g>
    }
    if is_held {
      <Limb path="M-6 -78Q-60 -124 -126 -74" color={green} width={9}/>
    }
  </g>
  <path
    d="M0 -86q104 0 112 72q2 62 -86 84q-20 6 -22 26q-6 14 8 24q-24 -4 -20 -26q-4 -20 -20 -24q-86 -22 -84 -84q8 -72 112 -72z"
    fill={cream}
  />
  <path
    d="M0 -86q104 0 112 72q-18 16 -38 2q-18 22 -40 4q-22 20 -44 0q-20 18 -40 -2q-34 16 -62 -4q8 -72 112 -72z"
    fill={plum}
  />
  <path d="M-78 -44q12 -20 42 -26" fill="none" stroke="#cf8fbb" stroke-width="7"/>
  <path d="M-72 26q16 10 34 10 M30 44q20 -2 36 -12 M-20 54h22" fill="none" stroke="#d9c7a8"/>
}
