// Each favor stands on the origin, and fits in a square of 44.
import ../favors { Favor, Treat }
import ./look { Limb, blue, blush, cream, gold, green, look, plum, red }

pub view Prop(favor: Favor) {
  match favor {
    :treat(treat) => <g class="prop" data-favor={treat.name}><TreatShape treat={treat}/></g>
    :apology(_) => <g class="prop" data-favor="apology">
      <path d="M0 -1q-26 -18 -17 -31q10 -10 17 3q7 -13 17 -3q9 13 -17 31z" fill="#ee7d95"/>
    </g>
  }
}

pub view PropIcon(favor: Favor) {
  <svg class="drawing prop-icon" viewBox="-24 -44 48 48" aria-hidden="true">
    <Prop favor={favor}/>
  </svg>
}

// Half of a treat on half of a plate, whose cut edge runs down through the origin. The left half is
// at side -1, and the right at side 1.
pub view Half(favor: Favor, side: Int) {
  <g class="half" data-side={side}>
    <path
      d="M0 -28a28 28 0 0 {Int(side > 0)} 0 56"
      fill={cream}
      stroke={blue}
      stroke-width="6"
      stroke-linecap="butt"
    />
    <svg x={11 * side - 11} y="-22" width="22" height="46" viewBox="{11 * side - 11} -42 22 46">
      <Prop favor={favor}/>
    </svg>
  </g>
}

pub view HalvesIcon(favor: Favor) {
  <svg class="drawing prop-icon" viewBox="-36 -36 72 72" aria-hidden="true">
    for side in [-1, 1] {
      <g transform="translate({5 * side} 0)"><Half favor={favor} side={side}/></g>
    }
  </svg>
}

// The child's yellow sleeves, around a heart that's centered on the origin.
pub view Hug() {
  <g class="hug">
    heart = "M0 28q-40 -24 -29 -46q14 -16 29 2q15 -18 29 -2q11 22 -29 46z"
    <path d={heart} stroke={cream} stroke-width="12"/>
    <path d={heart} fill={red}/>
    for side in [-1, 1] {
      <g transform="scale({side} 1)">
        <Limb path="M33 -6q0 {16 + 4 * side} -26 {12 + 4 * side}" color={gold} width={8}/>
        <circle cx="6" cy={6 + 4 * side} r="6" fill={look(:child).skin}/>
      </g>
    }
  </g>
}

pub view HugIcon() {
  <svg class="drawing prop-icon" viewBox="-40 -38 80 80" aria-hidden="true"><Hug/></svg>
}

view TreatShape(treat: Treat) {
  match treat {
    :bun => {
      <path d="M-17 0q-10 -26 17 -27t17 27z" fill="#d2914c"/>
      <path d="M-17 -17q4 -10 17 -10t17 10q-4 8 -9 1q-6 12 -12 1q-8 6 -13 -2z" fill={cream}/>
      <circle cy="-31" r="5" fill={red}/>
    }
    :crown => {
      <path d="M-18 0l-3 -30l12 13l9 -19l9 19l12 -13l-3 30z" fill={gold}/>
      <circle cy="-9" r="3.5" fill={red} stroke="none"/>
    }
    :trumpet => {
      <Limb path="M-12 -17q-4 15 6 14q10 0 8 -14 M-9 -20v-8 M-2 -20v-8" color={gold} width={2}/>
      <path d="M-22 -22h24q12 0 19 -12v30q-7 -12 -19 -12h-24z" fill={gold}/>
    }
    :apple => {
      <path d="M0 -27q-20 -8 -18 12q4 18 18 14q14 4 18 -14q2 -20 -18 -12z" fill={red}/>
      <path d="M0 -27q0 -14 14 -12q-2 10 -14 12l-3 -10" fill={green}/>
    }
    :honey => {
      <path d="M-11 0q-16 -16 0 -28h22q16 12 0 28z" fill="#c9803f"/>
      <path d="M-13 -33h26v8q-3 8 -7 0q-4 18 -9 1q-6 6 -10 -1z" fill={gold}/>
    }
    :shell => <path
      d="M-7 0l1 -5l-15 -14q2 -16 21 -17q19 1 21 17l-15 14l1 5z M-3 -7l-9 -22 M0 -7v-26 M3 -7l9 -22"
      fill={blush}
    />
    :kite => {
      <path d="M0 0l-16 -27l16 -14l16 14z" fill={blue}/>
      <path d="M0 0v-41l16 14h-32z" fill={gold}/>
      <path d="M0 0q8 2 11 -4t10 -2" fill="none"/>
    }
    :comb => {
      <path
        d="M-17 -16v15 M-10 -16v15 M-3 -16v15 M4 -16v15 M11 -16v15 M17 -16v15"
        stroke-width="3"
      />
      <path d="M-20 -15q0 -14 20 -14t20 14z" fill="#56b3a5"/>
    }
    :bowl => {
      <path d="M-9 0v-3q-12 -6 -13 -23h44q-1 17 -13 23v3z" fill={blue}/>
      <path d="M-11 -17h0 M0 -14h0 M11 -17h0" stroke={cream} stroke-width="5"/>
    }
    :umbrella => {
      <path d="M0 -42v37q0 5 -5 5q-4 0 -4 -5" fill="none" stroke-width="3"/>
      <path d="M-22 -18q2 -20 22 -20t22 20q-7 -6 -14 0q-8 -6 -16 0q-7 -6 -14 0z" fill={plum}/>
    }
    :cheese => {
      <path d="M-20 0v-16l28 -15q10 4 12 15v16z m0 -16h40" fill={gold}/>
      <path d="M-10 -8h0 M3 -6h0 M12 -10h0" stroke="#c9922b" stroke-width="6"/>
    }
  }
}
