// Reading a reveal on a screen that's too small for all its words: where it begins, and the "More
// to read" button that leads through the rest.
//
// How much room the words have depends on the layout, so style.css sets two flags for this file:
// --buttons-beside-words and --view-stays-put.
import browser
import icons { Icon }
import ./game

// These are a reveal's words, as reveal.stet draws them. Each is brought into sight as a whole.
const words = "#result, .clue, .verdicts li, .passage, .likeness"

// A view that stays put is always in sight, but a reveal's first words could be under it.
task begin_at_the_top {
  restart on game.stage

  if game.stage is not :revealed(_) { return }
  await next_draw()
  Window.scroll("html", 0, 0)

  // On a very short screen, the masthead leaves too little room for the view.
  Window.scroll_into_view("lookout")
}

fn element_for(selector: Str) -> Element {
  document.query_selector(selector) else panic("a reveal has all its parts")
}

fn has_flag(element: Element, flag: Str) -> Bool {
  window.get_computed_style(element).get_property_value(flag) == "yes"
}

// The words can be read from here, which is the top of the screen unless the view stays there.
fn ceiling() -> F64 {
  lookout = element_for("#lookout")
  if has_flag(lookout, "--view-stays-put") {
    lookout.get_bounding_client_rect().height
  } else {
    0.0
  }
}

// The words can be read down to here, which is the buttons unless those are beside them.
fn fold() -> F64 {
  row = element_for(".orders > .row")
  if has_flag(row, "--buttons-beside-words") { return F64(window.inner_height) }
  row.get_bounding_client_rect().top
}

// The first of the words that run past the fold.
fn first_unread() -> DOMRect? {
  bottom = fold()
  document.query_selector_all(words)
    .map(part => part.get_bounding_client_rect())
    .first_where(box => box.bottom > bottom)
}

// Brings the first unread words up to the ceiling.
fn read_on() {
  unread = first_unread() else return
  top = ceiling()
  distance = (unread.top - top).floor()

  // If they're already there, they're too long to fit. Half of the room at a time skips no line.
  window.scroll_by(0, if distance > 0.0 { distance } else { (fold() - top) / 2.0 })
}

pub view MoreToRead() {
  var has_more = false

  task watch_the_fold {
    loop {
      _ = await Window.next_frame()
      @has_more = first_unread() is not none
    }
  }

  if @has_more {
    <button class="more" on.click={read_on()}>
      "More to read"<Icon name={icons.arrow_down}/>
    </button>
  }
}
