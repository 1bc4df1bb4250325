// What the player is told once their guess is in.
import icons { Icon }
import ./game
import ./logbook { Logbook }
import ./presses { WaryButton }
import ./reading { MoreToRead }
import ./rules/clue_words { words_for }
import ./rules/skyline { likeness, skyline_from }
import ./rules/voyage { Fix, bullseye, most_looks, second_look_cost }
import ./rules/waters { Spot, arrived }

fn how_close(meters_off: Int) -> Str {
  if meters_off <= bullseye { return "Spot on!" }
  match meters_off {
    0..=600 => "Close by."
    601..=1500 => "In the right waters."
    else => "Off course."
  }
}

// Any words that are added here belong in reading.stet's list too.
pub view Reveal(fix: Fix) {
  // The heading takes the focus, and not the button, so a second Enter can't skip the reveal.
  <h2 id="result" tabindex="-1" autofocus>
    "{how_close(fix.meters_off())} {fix.meters_off().with_commas()} m off, "
    "for {fix.points().with_noun("point", "points")}"
    if fix.looks == most_looks { <small>" with −{second_look_cost} for looking again"</small> }
  </h2>
  if game.clue is some(clue) { <p class="clue">{words_for(clue)}</p> }
  <div class="comparison">
    if not fix.notes.list.is_empty() { <Verdicts fix={fix}/> }
    <Passage/>
  </div>

  // On a narrow screen, the buttons stay at the bottom, and can cover the words.
  <div class="row">
    <WayOn/>
    <button on.click={game.sail_the_passage()}>
      <Icon name={icons.rotate_ccw}/>"Sail it again"
    </button>

    // This comes last, so that when it goes, the way on doesn't slide under the player's finger.
    <MoreToRead/>
  </div>
}

view Verdicts(fix: Fix) {
  <ol class="verdicts" aria-label="Your notes">
    for note in fix.notes.list key note.words() {
      <li class.mistaken={not note.is_true_from(fix.answer)}>
        {note.verdict(game.puzzle.island, fix.answer)}
      </li>
    }
  </ol>
}

view WayOn() {
  var is_logbook_open = false

  fn go_on() {
    if game.trip?.is_over() == true { @is_logbook_open = true } else { game.sail_on() }
  }

  trip = game.trip else return

  <WaryButton class="primary" on.press={go_on()}>
    if trip.is_over() {
      <Icon name={icons.book_open}/>"Open the logbook"
    } else {
      "Next island"<Icon name={icons.arrow_right}/>
    }
  </WaryButton>
  if @is_logbook_open {
    <Logbook trip={trip} on.close={@is_logbook_open = false}/>
  }
}

fn likeness_from(spot: Spot) -> Int {
  terrain = game.puzzle.island.terrain
  likeness(skyline_from(terrain, spot), skyline_from(terrain, game.true_spot))
}

view Passage() {
  <div class="passage">
    "Your guess"
    <input
      type="range"
      aria-label="The passage from your guess to the true spot"
      min="0"
      max={arrived}
      step="10"
      value={game.progress}
      on.input={game.scrub_to(value)}
    />
    "True spot"
  </div>
  if game.boat is some(boat) {
    <p class="likeness">
      "The "
      <span class="red-ink">"red outline"</span>
      " is the sketch. The view from your boat matches it "
      <strong>"{likeness_from(boat)}%"</strong>"."
    </p>
  }
}
