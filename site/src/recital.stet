// Goes through some passages at the pace of someone reading aloud, with a voice if that's wanted.
import ./voice { Voice }

const time_per_letter = 55ms

// This is the position of the passage that's being read.
pub var reading: Int? = none
pub var is_voice_on = false

var passages = List<Text>()

pub fn begin(texts: [Text]) {
  stop()
  @passages = texts
  read_through()
}

pub fn stop() {
  read_through.stop()
  @reading = none
  if @is_voice_on { Voice.hush() }
}

pub fn toggle_voice() {
  @is_voice_on = not @is_voice_on
  if not @is_voice_on {
    Voice.hush()
  } else if @reading is some(position) {
    Voice.say(@passages[position])
  }
}

action read_through() {
  restart if running

  for position, passage in copy @passages {
    @reading = position
    if @is_voice_on { Voice.say(passage) }
    time = time_per_letter * passage.char_count()
    await sleep(time)
    await let_voice_finish(time * 2)
  }

  @reading = none
}

// Some browsers never report that they've finished, so there's a limit.
fn let_voice_finish(limit: Duration) {
  deadline = Clock.now() + limit
  while @is_voice_on and Voice.is_speaking() and Clock.now() < deadline { await sleep(100ms) }
}
