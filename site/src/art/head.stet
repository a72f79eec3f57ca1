// Heads are drawn around the origin with a radius of 30, and look to the right.
import ../cast { Who }
import ./look { Limb, blue, blush, cream, gold, green, ink, look, red }

pub type Mood = calm | straining | cross | startled | glad

pub view Head(who: Who, mood: Mood) {
  <BehindHead who={who}/>
  <ellipse rx="30" ry="29" fill={look(who).skin}/>
  <circle
    cx="-9"
    cy="9"
    r="6"
    fill={if mood is :cross | :straining { red } else { blush }}
    stroke="none"
    opacity="0.55"
  />
  <Features who={who}/>
  <Eyes mood={mood}/>
  if who != :goose { <Mouth mood={mood}/> }
}

view Eyes(mood: Mood) {
  match mood {
    :calm => <path d="M0 -4v2 M18 -4v2" stroke-width="5"/>
    :straining => <path d="M-4 -7l7 4l-7 3 M22 -7l-7 4l7 3" fill="none"/>
    :glad => <path d="M-4 -1q4 -7 8 0 M14 -1q4 -7 8 0" fill="none"/>
    :cross => {
      <path d="M0 -2v1 M18 -2v1" stroke-width="5"/>
      <path d="M-5 -10l10 4 M23 -10l-10 4" stroke-width="3"/>
    }
    :startled => {
      for x in [0, 18] {
        <circle cx={x} cy="-4" r="6" fill="white" stroke-width="1.5"/>
      }
      <path d="M0 -4h0 M18 -4h0" stroke-width="4"/>
    }
  }
}

view Mouth(mood: Mood) {
  match mood {
    :calm => <path d="M4 17q7 6 14 0" fill="none"/>
    :straining => <rect x="3" y="16" width="16" height="6" rx="3" fill="white" stroke-width="1.5"/>
    :cross => <path d="M5 21q6 -6 12 0" fill="none"/>
    :startled => <ellipse cx="11" cy="20" rx="3" ry="4" fill={ink}/>
    :glad => <path d="M3 16h16q-1 9 -8 9t-8 -9z" fill="#a83a36" stroke-width="1.5"/>
  }
}

view BehindHead(who: Who) {
  skin = look(who).skin

  match who {
    :parent => <path d="M-24 -16q-20 14 -12 28q-2 16 18 14z" fill="#4a2f28"/>
    :child => <path d="M-10 30q-34 4 -30 -18l20 -6z" fill={gold}/>
    :granny => <path d="M-26 10l-20 2l8 9l-4 13l20 -14z" fill={red}/>
    :aunt => for (x, y) in [(-38, 42), (-36, 30), (-32, 17), (33, 40), (32, 29), (29, 17)]
        key (x, y) {
      <circle cx={x} cy={y} r="8" fill="#c9562f"/>
    }
    :tilly => for x in [-29, 27] { <circle cx={x} cy="-24" r="15" fill="#3b2723"/> }
    :maud => <circle cx="-30" cy="2" r="13" fill="#cfc8d6"/>
    :cow => {
      <Limb path="M-16 -22q-10 -6 -7 -18 M16 -22q10 -6 7 -18" color="#e8c98a" width={6}/>
      <path d="M-26 -16q-22 -8 -24 6q12 10 24 2z M26 -16q20 -8 22 6q-12 10 -22 2z" fill="#6b5648"/>
    }
    :donkey => <path
      d="M-22 -18q-24 -34 -12 -52q22 12 24 46z M12 -24q0 -38 20 -46q10 20 -8 52z"
      fill={skin}
    />
    :pig => <path
      d="M-27 -10q-12 -16 -6 -28q16 0 24 12z M27 -10q12 -16 6 -28q-16 0 -24 12z"
      fill="#ec9490"
    />
    :goat => {
      <Limb
        path="M-12 -24q-4 -26 -22 -18q-6 6 0 10 M14 -24q4 -26 20 -18q6 6 0 10"
        color="#b58d5c"
        width={6}
      />
      <path d="M-26 -12q-22 0 -24 14q16 4 24 -4z M2 26q2 16 8 22q8 -8 10 -24z" fill={skin}/>
    }
    :dog => <path d="M20 -22q24 2 20 34q-12 6 -16 -8z" fill="#7d5335"/>
    :cat => <path d="M-29 -8l-1 -34l24 15z M29 -8l1 -34l-24 15z" fill={skin}/>
    :goose => <path d="M-4 32q-40 0 -36 -38q6 -36 44 -34q22 2 26 20z" fill={blue}/>
    :mouse => for x in [-27, 25] {
      <circle cx={x} cy="-27" r="21" fill={skin}/>
      <circle cx={x} cy="-27" r="13" fill={blush} stroke="none"/>
    }
    :grandpa | :uncle | :fig => {}
  }
}

view Features(who: Who) {
  match who {
    :parent => {
      <path d="M-26 -20q0 -26 26 -26t26 26z" fill="#ecc879"/>
      <path d="M-24 -26h48" stroke={red} stroke-width="5"/>
      <path d="M-48 -14q48 -20 96 0q-48 4 -96 0z" fill="#ecc879"/>
    }
    :child => <path
      d="M-29 6q-10 -14 -2 -22q0 -14 14 -14q8 -12 20 -4q14 -4 18 8q10 4 7 14q-12 2 -18 -5q-12 8 -26 2q-2 14 -13 21z"
      fill="#4a2f28"
    />
    :granny => {
      <path d="M-20 0q6 -24 46 -14q-10 -18 -36 -10z" fill="white"/>
      <path d="M-22 22q-22 -24 -4 -46q24 -22 50 4q-44 -6 -46 42z" fill={red}/>
      <path d="M-27 -2h0 M-22 -17h0 M-9 -26h0 M6 -27h0" stroke={cream} stroke-width="5"/>
      for x in [0, 18] {
        <circle cx={x} cy="-3" r="8.5" fill="none" stroke-width="1.4"/>
      }
    }
    :grandpa => <path
      d="M-24 -14q-14 2 -9 20q0 30 42 52q24 -26 21 -52q-10 8 -20 4q-18 8 -30 -4z"
      fill="white"
    />
    :aunt => <path d="M-30 8q-8 -40 30 -40q30 0 30 28q-8 -6 -18 -18q-12 12 -32 12z" fill="#c9562f"/>
    :uncle => {
      <path d="M-30 -10q-4 -28 28 -26q24 0 28 16l14 6z" fill="#3f5f78"/>
      <path
        d="M11 9q-10 -4 -16 2q-6 2 -9 -4q0 16 25 7q23 9 25 -7q-3 6 -9 4q-6 -6 -16 -2z"
        fill={ink}
      />
    }
    :fig => {
      <circle cx="-14" cy="-42" r="9" fill={cream}/>
      <path d="M-29 -14q0 -26 27 -26t29 22z" fill={green}/>
      <Limb path="M-28 -12q26 -10 54 -6" color={cream} width={6}/>
    }
    :tilly => {
      <path d="M-30 2q-2 -34 30 -33q28 0 29 24q-10 -12 -22 -12q-22 2 -37 21z" fill="#3b2723"/>
      <path
        d="M-22 -21l-13 -1l7 13l12 -24l6 12z M21 -22l13 -1l-7 13l-12 -23l-6 11z"
        fill="#f08fb2"
        stroke-width="1.5"
      />
    }
    :maud => {
      <path d="M-14 -30q-30 0 -36 -34q30 2 36 34z" fill="#56b3a5"/>
      <path d="M-38 -10l12 -10q0 -22 24 -22t26 18l14 6z" fill="#56456b"/>
      <circle cx="-24" cy="17" r="4" fill={gold} stroke-width="1.5"/>
    }
    else => <AnimalFeatures who={who}/>
  }

  if who.kind != :animal {
    <path d="M10 2q8 3 1 7" fill={look(who).skin} stroke-width="1.8"/>
  }
}

view AnimalFeatures(who: Who) {
  match who {
    :cow => {
      <path d="M-29 -4q0 -22 24 -24q2 16 -24 24z" fill="#6b5648" stroke="none"/>
      <Muzzle color="#f7c3bb"/>
    }
    :donkey => {
      <path d="M-12 -26l2 -12l7 5l5 -8l4 9l7 -3l-3 17z" fill="#5c5250"/>
      <Muzzle color="#ebe4dc"/>
    }
    :pig => {
      <ellipse cx="14" cy="7" rx="12" ry="7.5" fill="#ec9490"/>
      <path d="M10 6v2 M18 6v2" stroke-width="3"/>
    }
    :dog => {
      <ellipse cx="13" cy="15" rx="19" ry="13" fill="#f5e1c0"/>
      <ellipse cx="15" cy="8" rx="5" ry="3" fill={ink}/>
      <path d="M-12 -27q-30 -2 -28 40q18 10 28 -40z" fill="#7d5335"/>
    }
    :goose => <path d="M4 9q8 -10 20 -4l26 7l-24 9q-18 4 -22 -12z m6 3h36" fill="#ef9636"/>
    else => {
      <path d="M6 7h10l-5 6z" fill={blush} stroke-width="1.5"/>
      if who != :goat {
        <path d="M24 8l18 -4 M24 13l18 3 M-16 8l-22 -3 M-16 13l-21 5" stroke-width="1.4"/>
      }
    }
  }
}

view Muzzle(color: Literal) {
  <ellipse cx="13" cy="17" rx="24" ry="14" fill={color}/>
  <path d="M7 10h0 M22 10h0" stroke-width="4"/>
}
