// A whole person or animal, standing on the origin and facing right. They all share one body.
import ../cast { Who }
import ../favors { Favor }
import ./head { Head, Mood }
import ./look { Limb, blue, cream, gold, ink, look, red }
import ./props { Half, Hug, Prop }

// How far apart neighbors in the line stand.
pub const stride = 100.0

const grip_x = 54.0
const grip_y = -72.0

pub type Pose = standing | pulling | sulking | waving

pub view Figure(
  who: Who,
  pose: Pose,
  mood: Mood,
  favor: Favor? = none,
  held_by: Who? = none,
  is_hugged: Bool = false,
) {
  <g
    class="figure"
    data-who={who.name}
    data-pose={pose.name}
    transform="scale({look(who).stature})"
  >
    <Tail who={who} held_by={held_by}/>
    <Legs who={who} is_braced={pose == :pulling}/>
    <path d="M-18 -108q-20 30 -16 68q2 12 34 12t34 -12q4 -38 -16 -68z" fill={look(who).coat}/>
    <Costume who={who}/>
    <Arms who={who} pose={pose}/>
    <g transform="translate(0 -130)">
      <g class="head">
        <Head who={who} mood={mood}/>

        // Their hands are full, so everyone carries their favor on their head.
        if favor is some(carried) {
          <g transform="translate(2 {if who is :fig | :maud | :uncle { -37 } else { -28 }})">
            <Prop favor={carried}/>
          </g>
        }
      </g>
    </g>

    // A hug is the same size for everyone, so that it can be seen on the mouse too.
    if is_hugged {
      <g transform="translate(0 -100) scale({1.05 / look(who).stature}) translate(0 22)"><Hug/></g>
    }
  </g>
}

// A sharer's half flies from a string, at the edge of their place that's toward the other sharer,
// which is to the right if `reach` is positive. So it makes a whole when they're side by side.
pub view HalfOnString(favor: Favor, reach: F64, height: F64) {
  side = if reach > 0.0 { -1 } else { 1 }

  <path d="M0 -45L{reach} {-height}" stroke={blue} stroke-width="5"/>
  <g transform="translate({reach} {-height}) scale(1.35)"><Half favor={favor} side={side}/></g>
}

// Head and shoulders, at the same size for everyone.
pub view Portrait(who: Who, mood: Mood) {
  <svg class="drawing portrait" viewBox="-54 -60 108 108" data-who={who.name} aria-hidden="true">
    <path d="M-18 22q-12 14 -14 34h64q-2 -20 -14 -34z" fill={look(who).coat}/>
    <Head who={who} mood={mood}/>
  </svg>
}

// A tail or a coat is stretched to the hands of whoever is holding it.
view Tail(who: Who, held_by: Who?) {
  own = look(who)
  has_tail = who.kind == :animal and who != :goose

  if held_by is some(holder) {
    x = (grip_x * look(holder).stature - stride) / own.stature
    y = grip_y * look(holder).stature / own.stature
    if has_tail {
      <Limb path="M-28 -46Q{x / 2.0 - 14.0} -48 {x} {y}" color={own.coat} width={6}/>
    } else {
      <path d="M-24 -84Q-36 -70 {x} {y}Q-40 -50 -30 -36z" fill={own.coat}/>
    }
  } else if who == :pig {
    <Limb path="M-30 -46q-22 4 -18 -10q8 -6 6 4q-4 8 -16 -6" color={own.coat} width={4}/>
  } else if has_tail {
    <Limb path="M-28 -44q-24 2 -22 -18q2 -12 -6 -18" color={own.coat} width={6}/>
  } else if who == :goose {
    <path d="M-28 -70l-26 -8q0 32 24 42z" fill={own.coat}/>
  }
}

view Legs(who: Who, is_braced: Bool) {
  for (hip, foot) in [
    (-13, if is_braced { -16 } else { -13 }),
    (13, if is_braced { 24 } else { 13 }),
  ]
      key hip {
    <Limb
      path="M{hip} -34L{foot} -8"
      color={look(who).legs}
      width={if who == :goose { 5 } else { 12 }}
    />
    <path
      d="M{foot - 8} 0v-9q22 -6 24 9z"
      fill={if who.kind == :animal { look(who).legs } else { "#6b4636" }}
    />
  }
}

view Arms(who: Who, pose: Pose) {
  match pose {
    :standing => {
      <Arm who={who} curve="M-20 -96Q-38 -80" x={-38.0} y={-58.0}/>
      <Arm who={who} curve="M20 -96Q38 -80" x={38.0} y={-58.0}/>
    }
    :pulling => {
      <Arm who={who} curve="M18 -95Q36 -86" x={grip_x} y={grip_y - 6.0}/>
      <Arm who={who} curve="M-8 -90Q20 -70" x={grip_x - 2.0} y={grip_y + 3.0}/>
    }
    :sulking => {
      <Arm who={who} curve="M22 -95Q48 -66" x={-12.0} y={-72.0}/>
      <Arm who={who} curve="M-22 -95Q-48 -62" x={16.0} y={-80.0}/>
    }
    :waving => {
      <Arm who={who} curve="M-20 -92Q-42 -92" x={-47.0} y={-118.0}/>
      <Arm who={who} curve="M20 -92Q42 -92" x={47.0} y={-118.0}/>
    }
  }
}

// `curve` is a path that lacks only its end point, which is where the hand goes.
view Arm(who: Who, curve: Str, x: F64, y: F64) {
  <Limb path="{curve} {x} {y}" color={if who == :parent { "#e9836b" } else { look(who).coat }}/>
  <circle cx={x} cy={y} r="7" fill={look(who).skin}/>
}

view Costume(who: Who) {
  match who {
    :parent => {
      <path d="M-18 -108q-8 12 -12 30h14v-8h32v8h14q-4 -18 -12 -30z" fill="#e9836b"/>
      <path d="M-10 -60h20v8q-10 10 -20 0z" fill="none"/>
    }
    :child => <path d="M8 -104v75 M16 -60h1 M16 -46h1 M-22 -52h14" fill="none"/>
    :granny => <path d="M-8 -94h24v24q12 14 10 38q-22 6 -44 0q-2 -24 10 -38z" fill={cream}/>
    :grandpa => <path d="M8 -90v61 M15 -56h1 M15 -44h1 M-26 -50l6 -6l6 6l6 -6l6 6" fill="none"/>
    :aunt => <path d="M-10 -98h26l10 66q-22 6 -44 0z" fill="#a9744a"/>
    :uncle => {
      <path d="M-14 -104v48 M16 -104v48" stroke={red} stroke-width="6"/>
      <path d="M-34 -56v16q2 12 34 12t34 -12v-16z" fill="#3f5f78"/>
    }
    :fig => <path
      d="M-18 -52l2 3 M14 -46h3 M-22 -72h0 M-2 -40h0"
      stroke="#a82c4e"
      stroke-width="9"
    />
    :tilly => <g stroke-width="9">
      <path d="M-20 -50l5 3" stroke={red}/>
      <path d="M16 -48l3 -4" stroke={gold}/>
      <path d="M-1 -41h0" stroke={blue}/>
    </g>
    :maud => <path d="M-20 -106l-12 32l34 22l30 -22l-12 -32z" fill="#e3b7d3"/>
    :cow => {
      <path
        d="M-33 -66q22 -4 20 14q-4 14 -20 10z M12 -30q-2 -22 21 -20q4 18 -21 20z"
        fill="#6b5648"
        stroke="none"
      />
      <path d="M-2 -82q2 -20 10 -20t10 20z" fill={gold}/>
    }
    else => <ellipse cx="6" cy="-58" rx="19" ry="24" fill="white" opacity="0.4" stroke="none"/>
  }
}
