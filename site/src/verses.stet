// The refrain as it's printed.
import ./art/figure { Portrait }
import ./refrain { Verse }

pub view Verses(verses: [Verse], couplet: (Text, Text)) {
  <ol class="verses">
    for verse in verses {
      <li>
        <Portrait who={verse.who} mood={:calm}/>
        <p><VerseLines verse={verse}/></p>
      </li>
    }
    <li class="couplet"><p><span>"{couplet.0} "</span> <span>{couplet.1}</span></p></li>
  </ol>
}

pub view VerseLines(verse: Verse) {
  <span>"{verse.lead} " <b>{verse.name}</b> "{verse.aside()} "</span>
  <span>{verse.second_line()}</span>
}
