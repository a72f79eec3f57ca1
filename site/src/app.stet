import ./art/figure { Figure, Pose }
import ./art/head { Mood }
import ./cast { Who }
import ./favors { Treat }

// For now, the page is a sheet of everyone in the cast.
view Page() {
  <svg class="drawing" viewBox="0 0 1200 560" role="img" aria-label="The cast">
    for i, who in Who.all key who {
      <g transform="translate({80 + i % 9 * 130} {260 + i / 9 * 270})">
        <Figure
          who={who}
          pose={Pose.all[i % 4]}
          mood={Mood.all[i % 5]}
          favor={:treat(Treat.all[i % 11])}
        />
      </g>
    }
  </svg>
}
