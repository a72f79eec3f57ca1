// The supper table, out under the lanterns.
import ../names { Names }
import ../supper { Seat }
import ./figure { Figure, HalfOnString }
import ./look { Limb, blue, cream, gold, green, look, plum, red }

// The table is an ellipse, and the guests sit along its far edge.
const table_y = 440.0
const table_half_width = 650.0
const table_half_depth = 150.0

const cloth: Literal = "#fdf0d5"

// The place cards lie over the drawing, so that their type needn't shrink with it.
pub view Feast(seats: [Seat], names: Names) {
  live spacing = 1160.0 / F64(seats.size)

  <div class="feast" role="img" aria-label="At supper: {names.listed(seats.map(seat => seat.who))}">
    <svg viewBox="-620 0 1240 540" preserveAspectRatio="xMidYMin">
      <Evening/>
      <g class="drawing">
        for i, seat in seats {
          (x, y) = position(i, @spacing)
          <g transform="translate({x} {y})">
            if seats.find_where(it => it.who == seat.sharer) is some(other)
                and seat.favor is some(favor) {
              (other_x, other_y) = position(other, @spacing)
              <HalfOnString
                favor={favor}
                reach={(other_x - x) / 2.0}
                height={190.0 + (y - other_y) / 2.0}
              />
            }
            <Guest seat={seat} is_cheering={i % 2 == 0}/>
          </g>
        }
        <ellipse cy={table_y} rx={table_half_width} ry={table_half_depth} fill={cloth}/>
        <path class="more-cloth" d="M-660 {table_y}h1320v320h-1320z" fill={cloth} stroke="none"/>
        for i, seat in seats {
          (x, y) = position(i, @spacing)
          <g transform="translate({x} {y})"><Bowl/></g>
        }
        <g class="dishes"><Dishes/></g>
      </g>
    </svg>
    for i, seat in seats {
      (x, y) = position(i, @spacing)
      <div class="place-card" style.--x={x} style.--y={y} style.--seat-width={@spacing}>
        <span class="name">{names.heading(seat.who)}</span>
      </div>
    }
  </div>
}

fn position(seat: Int, spacing: F64) -> (F64, F64) {
  x = (F64(seat) + 0.5) * spacing - 580.0
  across = x / table_half_width
  (x, table_y - table_half_depth * (1.0 - across * across).sqrt())
}

view Evening() {
  <rect x="-620" width="1240" height="540" fill="#45427a"/>
  <ellipse cy="330" rx="900" ry="250" fill="#6b5592"/>
  <ellipse cy="350" rx="800" ry="200" fill="#b07599"/>
  for i in 0..40 {
    <circle cx={i * 31 - 610} cy={i * i * 7 % 131 + 6} r={1 + i % 2} fill={cream}/>
  }
  <path d="M530 86a30 30 0 1 0 28 44a27 27 0 0 1 -28 -44z" fill={cream}/>
  <path d="M-620 240q200 -60 460 -10t780 0v310h-1240z" fill="#47694f"/>
  <path d="M-620 6q310 80 620 0q310 80 620 0" fill="none" stroke="#2c2950" stroke-width="2"/>
  for i in 0..12 {
    <g transform="translate({i * 103 - 567} {[34, 52, 61, 61, 52, 34][i % 6]})">
      <circle r="28" fill={gold} opacity="0.18"/>
      <ellipse rx="14" ry="16" fill={if i % 2 == 0 { gold } else { "#f09a72" }}/>
      <ellipse rx="6" ry="16" fill={cream} opacity="0.55"/>
    </g>
  }
}

view Guest(seat: Seat, is_cheering: Bool) {
  // A small guest stands on the chair to show a hug, which the table would hide.
  lift = if seat.is_hugged { 66.0 * max(0.9 - look(seat.who).stature, 0.0) } else { 0.0 }

  <rect x="-42" y="-74" width="84" height="130" rx="18" fill="#a9744a"/>
  <g transform="translate(0 {44.0 * look(seat.who).stature - lift}) scale(1.12)">
    <Figure
      who={seat.who}
      pose={if is_cheering { :waving } else { :standing }}
      mood={:glad}
      favor={if seat.sharer is none { seat.favor } else { none }}
      is_hugged={seat.is_hugged}
    />
  </g>
}

view Bowl() {
  <path d="M-25 16q2 24 25 24t25 -24z" fill={blue}/>
  <ellipse cy="16" rx="25" ry="7" fill="#f6d98b"/>
}

view Dishes() {
  <ellipse
    cy="490"
    rx="520"
    ry="100"
    fill="#f7d9b5"
    stroke={red}
    stroke-width="5"
    stroke-dasharray="1 13"
  />
  <g transform="translate(0 420)"><Tureen/></g>
  for side in [-1, 1] {
    <g transform="scale({side} 1) translate(250 490)"><BreadAndCandle/></g>
  }
}

// The soup is served in the turnip itself.
view Tureen() {
  <ellipse cy="88" rx="150" ry="24" fill={blue}/>
  <path d="M-112 -10q-40 100 112 106q152 -6 112 -106z" fill={cream}/>
  <path
    d="M-112 -10q-10 26 -6 42q24 22 48 8q24 24 46 6q24 20 48 0q22 18 46 -6q24 14 48 -8q4 -16 -6 -42z"
    fill={plum}
  />
  <ellipse cy="-10" rx="112" ry="26" fill={cream}/>
  <ellipse cy="-9" rx="98" ry="18" fill="#f6d98b"/>
  <path d="M-56 -12l8 3 M-14 -3h9 M4 -17l8 -2" stroke={green} stroke-width="5"/>
  <Limb path="M54 -10l84 -26" color="#a9744a" width={7}/>
  <path
    d="M-44 -24q-10 -10 0 -18t0 -16 M-10 -28q-10 -8 0 -16t0 -16 M26 -24q-10 -10 0 -18t0 -16"
    fill="none"
    stroke="#d9c7a8"
    stroke-width="4"
  />
}

view BreadAndCandle() {
  <circle cx="-30" cy="-68" r="20" fill={gold} opacity="0.3" stroke="none"/>
  <path d="M-38 0v-52h16v52z" fill={cream}/>
  <path d="M-52 -2h44q-2 12 -22 12t-22 -12z M-30 -55q-12 -8 0 -26q12 18 0 26z" fill={gold}/>
  <ellipse cx="100" cy="16" rx="72" ry="14" fill={cream}/>
  <path
    d="M48 14q-4 -42 52 -42t52 42q-52 10 -104 0z m26 -28l8 12 m14 -18l8 14 m14 -12l8 12"
    fill="#d2914c"
  />
}
