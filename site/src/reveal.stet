// What the player is told once their guess is in.
import browser
import icons { Icon }
import ./game
import ./logbook { Logbook }
import ./presses { WaryButton }
import ./rules/clue_words { words_for }
import ./rules/skyline { likeness, skyline_from }
import ./rules/voyage { Fix, bullseye, most_looks, second_look_cost }
import ./rules/waters { Spot, arrived }

fn how_close(meters_off: Int) -> Str {
  if meters_off <= bullseye { return "Spot on!" }
  match meters_off {
    0..=600 => "Close by."
    601..=1500 => "In the right waters."
    else => "Off course."
  }
}

fn element_for(selector: Str) -> Element {
  document.query_selector(selector) else panic("a reveal has all its parts")
}

// The words can be read down to here. On a phone held sideways, the buttons are beside them, and
// they run to the screen's edge.
fn fold() -> F64 {
  words = element_for(".comparison").get_bounding_client_rect()
  row = element_for(".orders > .row").get_bounding_client_rect()
  if row.left >= words.right { F64(window.inner_height) } else { row.top }
}

// The first of the words that run past the fold.
fn first_unread() -> DOMRect? {
  bottom = fold()
  document.query_selector_all("#result, .clue, .verdicts li, .passage, .likeness")
    .map(part => part.get_bounding_client_rect())
    .first_where(box => box.bottom > bottom)
}

// Brings the first unread words to the top of the screen, or up to the view if that stays put.
fn read_on() {
  unread = first_unread() else return
  lookout = element_for("#lookout")
  stays_put = window.get_computed_style(lookout).get_property_value("position") == "sticky"
  top = if stays_put { lookout.get_bounding_client_rect().height } else { 0.0 }
  distance = (unread.top - top).floor()

  // If they're already there, they're too long to fit. Half of the room at a time skips no line.
  window.scroll_by(0, if distance > 0.0 { distance } else { (fold() - top) / 2.0 })
}

pub view Reveal(fix: Fix) {
  var has_more_to_read = false

  task watch_the_fold {
    loop {
      _ = await Window.next_frame()
      @has_more_to_read = first_unread() is not none
    }
  }

  // The heading takes the focus, and not the button, so a second Enter can't skip the reveal.
  <h2 id="result" tabindex="-1" autofocus>
    "{how_close(fix.meters_off())} {fix.meters_off().with_commas()} m off, "
    "for {fix.points().with_noun("point", "points")}"
    if fix.looks == most_looks { <small>" with −{second_look_cost} for looking again"</small> }
  </h2>
  if game.clue is some(clue) { <p class="clue">{words_for(clue)}</p> }
  <div class="comparison">
    if not fix.notes.list.is_empty() { <Verdicts fix={fix}/> }
    <Passage/>
  </div>

  // On a narrow screen, the buttons stay at the bottom, and can cover the words.
  <div class="row">
    <WayOn/>
    <button on.click={game.sail_the_passage()}>
      <Icon name={icons.rotate_ccw}/>"Sail it again"
    </button>

    // This comes last, so that when it goes, the way on doesn't slide under the player's finger.
    if @has_more_to_read {
      <button class="more" on.click={read_on()}>
        "More to read"<Icon name={icons.arrow_down}/>
      </button>
    }
  </div>
}

view Verdicts(fix: Fix) {
  <ol class="verdicts" aria-label="Your notes">
    for note in fix.notes.list key note.words() {
      <li class.mistaken={not note.is_true_from(fix.answer)}>
        {note.verdict(game.puzzle.island, fix.answer)}
      </li>
    }
  </ol>
}

view WayOn() {
  var is_logbook_open = false

  fn go_on() {
    if game.trip?.is_over() == true { @is_logbook_open = true } else { game.sail_on() }
  }

  trip = game.trip else return

  <WaryButton class="primary" on.press={go_on()}>
    if trip.is_over() {
      <Icon name={icons.book_open}/>"Open the logbook"
    } else {
      "Next island"<Icon name={icons.arrow_right}/>
    }
  </WaryButton>
  if @is_logbook_open {
    <Logbook trip={trip} on.close={@is_logbook_open = false}/>
  }
}

fn likeness_from(spot: Spot) -> Int {
  terrain = game.puzzle.island.terrain
  likeness(skyline_from(terrain, spot), skyline_from(terrain, game.true_spot))
}

view Passage() {
  <div class="passage">
    "Your guess"
    <input
      type="range"
      aria-label="The passage from your guess to the true spot"
      min="0"
      max={arrived}
      step="10"
      value={game.progress}
      on.input={game.scrub_to(value)}
    />
    "True spot"
  </div>
  if game.boat is some(boat) {
    <p class="likeness">
      "The "
      <span class="red-ink">"red outline"</span>
      " is the sketch. The view from your boat matches it "
      <strong>"{likeness_from(boat)}%"</strong>"."
    </p>
  }
}
