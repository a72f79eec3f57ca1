// The refrain as it's printed.
import ./art/figure { Portrait }
import ./refrain { Verse }

pub view Verses(verses: [Verse], couplet: (Text, Text), reading: Int?) {
  <ol class="verses">
    for i, verse in verses {
      <li class.reciting={reading == i}>
        <Portrait who={verse.who} mood={:calm}/>
        <p><VerseLines verse={verse}/></p>
      </li>
    }
    <li class="couplet" class.reciting={reading == verses.size}>
      <p><CoupletLines couplet={couplet}/></p>
    </li>
  </ol>
}

pub view CoupletLines(couplet: (Text, Text)) {
  <span>"{couplet.0} "</span>
  <span>{couplet.1}</span>
}

pub view VerseLines(verse: Verse) {
  <span>"{verse.lead} " <b>{verse.name}</b> "{verse.aside()} "</span>
  <span>{verse.second_line()}</span>
}
