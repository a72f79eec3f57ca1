// Guards against double taps on Share, Hug and Take back.
//
// A share or a hug may move any control under the hand, so its spot is held for one second, and a
// tap there is stopped before it reaches one. Take back holds no spot, and only ignores the second
// half of a quick double click.
import browser

const hold_time = 1s

// How many pixels a child's second tap may stray from the first, even if that's off the button.
const stray = 20.0

// The click says where its button was. A spot moves with the page if the reader scrolls.
data Spot { click: PointerEvent, scroll_y: F64 }

var held = List<Spot>()

// A press that begins on a held spot is a repeat, however late it ends.
var is_repeat = false

pub action hold_spot(click: PointerEvent) {
  overlap if running

  if click.click_count == 0 { return }  // It came from a key.

  // The browser scrolls by itself if a card above has grown, though the hand hasn't moved.
  await next_draw()
  @held.push(Spot { click, scroll_y: window.scroll_y })
  await sleep(hold_time)
  _ = @held.remove(0)
}

pub fn ignore_repeats() {
  window.on_pointerdown(press => @is_repeat = is_on_held_spot(press), capture: true)

  // It would move the focus, or select a word.
  window.on_mousedown(press => {
    if @is_repeat { press.prevent_default() }
  }, capture: true)

  window.on_click(click => {
    if click.detail > 0 and (@is_repeat or is_on_held_spot(click)) {
      click.prevent_default()
      click.stop_propagation()
    }
  }, capture: true)
}

// Take back turns into Hug, so the second half of a double click would give the hug again.
pub fn is_quick_repeat(click: PointerEvent) -> Bool { click.click_count > 1 }

fn is_on_held_spot(tap: MouseEvent) -> Bool {
  @held.any(spot => {
    first = spot.click
    right = tap.client_x - first.client_x
    down = tap.client_y - first.client_y + window.scroll_y - spot.scroll_y
    is_on_button = 0.0 <= first.x + right <= first.width and 0.0 <= first.y + down <= first.height
    is_on_button or right.hypot(down) <= stray
  })
}
