// The picture of the line and the turnip.
import ./art/figure { Figure, HalfOnString, Pose, stride }
import ./art/garden { Backdrop, Turnip }
import ./art/head { Mood }
import ./cast { Who }
import ./family { Family, Outcome }
import ./line { Line }
import ./names { Names }

pub table Phase | pose: Pose | mood: Mood | noise: Str {
  ready         | :pulling   | :calm      | ""
  heaving       | :pulling   | :straining | "Heave!"
  stuck         | :pulling   | :startled  | "Stuck!"
  tumbled       | :waving    | :startled  | "Bump!"
  pulled_up     | :waving    | :glad      | "POP!"
}

pub table phase_after(outcome: Outcome?) -> Phase {
  none             => :ready
  some(:stuck)     => :stuck
  some(:tumbled)   => :tumbled
  some(:pulled_up) => :pulled_up
}

// One moment of the story, with all that it takes to draw it.
pub data Tableau {
  family: Family,
  line: Line,
  names: Names,
  phase: Phase,
  pulls: Size,
  spotlight: Who? = none,
}

// The sun has set by this many pulls, though nobody is ever sent to bed.
const pulls_in_a_day = 7

// The children are the helpers' places, as a list that starts at the tail.
pub view Scene(tableau: Tableau, children: view()) {
  live daytime = F64(min(tableau.pulls, pulls_in_a_day)) / F64(pulls_in_a_day)

  <div class="scene" style.--daytime={@daytime} style.--people={tableau.line.everyone().size}>
    <div class="stage" data-phase={tableau.phase.name}>
      <Backdrop daytime={@daytime}/>
      children()
      <Place tableau={tableau} who={:child}/>
      <Place tableau={tableau} who={:parent}/>
      <svg class="drawing bed" viewBox="-130 -290 280 380" role="img" aria-label="The turnip">
        if tableau.phase == :pulled_up {
          <path d="M-108 -8q4 76 108 80q104 -4 108 -80z" fill="#4f3428" stroke="none"/>
        }
        <g class="turnip"><Turnip is_held={tableau.phase.pose == :pulling}/></g>
      </svg>
      <div class="noise" key={tableau.phase} aria-hidden="true">{tableau.phase.noise}</div>
    </div>
  </div>
}

pub view Helpers(tableau: Tableau) {
  <ul class="helpers">
    for who in tableau.line.helpers().reversed() { <li><Place tableau={tableau} who={who}/></li> }
  </ul>
}

pub view Place(tableau: Tableau, who: Who) {
  live is_sulking = tableau.family.lets_go(who, tableau.line)

  live favor = tableau.line.favor_of(who)
  live sharer = tableau.line.sharer_with(who)

  // Where the names take turns on two rows, the parent's is on the lower, clear of the turnip.
  live is_lower = tableau.line.everyone().find(who) is some(place) and place % 2 == 0

  <div class="place" class.lower={@is_lower} class.reciting={tableau.spotlight == who}>
    <svg class="drawing" viewBox="-50 -230 100 230" aria-hidden="true">
      if @sharer is some(sharer) and @favor is some(favor) {
        is_behind = tableau.line.helpers().first_where(it => it == who or it == sharer) == sharer
        <HalfOnString
          favor={favor}
          reach={if is_behind { stride / 2.0 } else { -stride / 2.0 }}
          height={238.0}
        />
      }
      <g class={if @is_sulking { "sulker" } else { "lean puller" }}>
        <Figure
          who={who}
          pose={if @is_sulking { :sulking } else { tableau.phase.pose }}
          mood={if @is_sulking { :cross } else { tableau.phase.mood }}
          favor={if @sharer is none { @favor } else { none }}
          is_hugged={tableau.line.is_hugged(who)}
          held_by={tableau.holder_of(who)}
        />
      </g>
    </svg>
    <span class="name tag" class.cross={@is_sulking}>{tableau.names.heading(who)}</span>
  </div>
}

// Whoever has hold of this person in the picture.
fn Tableau.holder_of(self, who: Who) -> Who? {
  everyone = @line.everyone()
  behind = try everyone.get((try everyone.find(who)) + 1)
  if @phase.pose == :pulling and not @family.lets_go(behind, @line) { behind } else { none }
}
