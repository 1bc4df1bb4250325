// A slow page hears of a press late, and hands it to whichever button is there by then. This tells
// whether the player could have seen that button.
import browser
import ./game { IslandId, Stage }

// These settle which buttons there are to press.
data Scene { island_id: IslandId, stage: Stage, has_dialog: Bool }

// A frame can still be on its way to the screen as the next one begins, but not the one after that.
const frames_to_show = 2

// The latest scene to have reached the screen, and when it did.
var shown: (Scene, F64)? = none

fn current_scene() -> Scene {
  has_dialog = document.query_selector("dialog[open]") is not none
  Scene { island_id: game.island_id, stage: game.stage, has_dialog }
}

task watch_the_screen {
  var drawn: Scene? = none, frames_since = 0
  loop {
    now = await Window.next_frame()
    scene = current_scene()
    frames_since = if drawn == scene { frames_since + 1 } else { 0 }
    drawn = scene
    if frames_since == 0 { @shown = none }
    if frames_since == frames_to_show { @shown = (scene, now) }
  }
}

// Whether the buttons that are here now were on the screen at that time. Those that are still on
// their way can't have been at any time before now.
pub fn were_shown_at(time: F64) -> Bool {
  match @shown {
    some((scene, since)) if scene == current_scene() => time >= since
    else => time >= window.performance.now()
  }
}

// A button that ignores any press which began before it was on the screen.
pub view WaryButton(on.press, children: view(), ...button) {
  // When a finger, a mouse's button or Space went down on it, since their click only comes later.
  var down_at: F64? = none

  <button
    ...
    on.pointerdown={@down_at = event.time_stamp}
    on.keydown={if not event.repeat { @down_at = event.time_stamp }}
    on.click={if were_shown_at(@down_at.take() else event.time_stamp) { on.press() }}
  >
    children()
  </button>
}
