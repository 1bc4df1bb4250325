// Which presses are ignored, because the player can't have meant them. A look, an anchor and the
// way out of a reveal can't be taken back, so a slip mustn't reach them.
//
// - An early press began before its button was on the screen. A slow page hears of a press late,
//   and hands it to whichever button is there by then. WaryButton and the chart's Enter ignore it.
// - A held key repeats. The chart's Enter and the keys for notes ignore that, but the arrows don't.
// - A doubled Enter comes just after a look, which has moved the focus to the chart, where Enter
//   drops anchor. After any other button, the focus goes to where a second Enter does no harm.
import browser
import ./game { IslandId, Stage }

// These settle which buttons there are to press.
data Scene { island_id: IslandId, stage: Stage, has_dialog: Bool }

// A frame can still be on its way to the screen as the next one begins, but not the one after that.
const frames_to_show = 2

// For this long after a look, an Enter is taken for the second half of a double press.
const double_press = 500ms

// The latest scene to have reached the screen, and when it did.
var shown: (Scene, F64)? = none

var may_be_doubled = false

fn current_scene() -> Scene {
  has_dialog = document.query_selector("dialog[open]") is not none
  Scene { island_id: game.island_id, stage: game.stage, has_dialog }
}

task watch_the_screen {
  var drawn: Scene? = none, frames_since = 0
  loop {
    now = await Window.next_frame()
    scene = current_scene()
    frames_since = if drawn == scene { frames_since + 1 } else { 0 }
    drawn = scene
    if frames_since == 0 { @shown = none }
    if frames_since == frames_to_show { @shown = (scene, now) }
  }
}

// Whether a press at this time came before the buttons that are here now were on the screen.
fn is_early(time: F64) -> Bool {
  if @shown is some((scene, since)) and scene == current_scene() { return time < since }

  // They're still on their way, so any time before now is early. That's nearly every press, but a
  // browser's clock moves in ticks, and one that's heard in the tick when it was made still counts.
  time < window.performance.now()
}

pub fn is_held(press: KeyEvent) -> Bool { press.repeat }

pub action beware_of_a_double() {
  restart if running

  @may_be_doubled = true
  await sleep(double_press)
  @may_be_doubled = false
}

// A player who steers has moved on from the button, so their next Enter is meant.
pub fn rule_out_a_double() { @may_be_doubled = false }

// Whether an Enter on the chart should drop anchor.
pub fn is_meant(enter: KeyEvent) -> Bool {
  not (is_held(enter) or @may_be_doubled or is_early(enter.time_stamp))
}

// A button that ignores any press which began before it was on the screen.
pub view WaryButton(on.press, children: view(), ...button) {
  // When a finger, a mouse's button or Space went down on it, since their click only comes later.
  var down_at: F64? = none

  <button
    ...
    on.pointerdown={@down_at = event.time_stamp}
    on.keydown={if not is_held(event) { @down_at = event.time_stamp }}
    on.click={if not is_early(@down_at.take() else event.time_stamp) { on.press() }}
  >
    children()
  </button>
}
