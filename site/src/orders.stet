// The words and buttons under the view, which say what to do next.
import icons { Icon }
import locale
import ./bookmark
import ./chart_table
import ./game
import ./presses { WaryButton }
import ./reveal { Reveal }
import ./rules/itinerary { VoyageNumber, island_name }
import ./rules/voyage { most_looks, second_look_cost }

pub view Orders() {
  <section class="orders">
    match game.stage {
      :practice => <Welcome/>
      :waiting => <Approach/>
      :guessing => <Guess/>
      :revealed(fix) => <Reveal fix={fix}/>
    }
  </section>
}

// The date's digits make the number, so everyone gets the same islands that day.
fn todays_voyage() -> VoyageNumber {
  today = locale.local_date(Clock.now()) else panic("the clock gives a date")
  u32(today.year * 10_000 + today.month * 100 + today.day)
}

view Welcome() {
  <h2>"A new island has risen from the sea"</h2>
  <p>
    "You have its survey chart, and a few seconds to see what a passing sailor saw. "
    "Can you put a boat where the sketch was made?"
  </p>
  <p>
    <strong>"Try it first: drag the boat round the chart. "</strong>
    "Watch the summits change order, and hide behind each other."
  </p>
  <div class="row">
    if bookmark.linked_voyage is some(number) {
      <button class="primary" on.click={bookmark.set_sail(number)}>
        <Icon name={icons.link}/>"Sail voyage {number}"
      </button>
    }
    <button
      class.primary={bookmark.linked_voyage is none}
      on.click={bookmark.set_sail(todays_voyage())}
    >
      <Icon name={icons.sailboat}/>"Sail today's voyage"
    </button>
    <button on.click={bookmark.set_sail_anywhere()}>
      <Icon name={icons.dices}/>"Random voyage"
    </button>
  </div>
}

fn look() {
  game.look()
  chart_table.focus_chart()
  presses.beware_of_a_double()
}

view Approach() {
  live leg = game.island_id.leg

  // The heading takes the focus, and not the button, so a second Enter can't use up the look.
  <h2 tabindex="-1" autofocus>"{island_name(game.island_id.voyage, @leg)} lies in the fog"</h2>
  <p>
    "Study the chart for as long as you like. When you look, the fog will lift for "
    <strong>"{@leg.glimpse_seconds} seconds"</strong>". "
    if @leg.steams {
      "Summit 1 is still steaming, so you can tell it from the others."
    } else {
      "This island has cooled, but on a second look, summit 1 will steam unless its top is hidden."
    }
  </p>
  <div class="row">
    <WaryButton class="primary" on.press={look()}>
      <Icon name={icons.eye}/>"Take a look"
    </WaryButton>
  </div>
}

view Guess() {
  live can_look = game.glimpse_left is none and game.trip?.looks != most_looks

  <h2>"Where was this sketched?"</h2>
  <p>
    "The sailor was in the ring of darker water, facing the middle of the island. "
    "The farther out they were, the smaller it looks."
  </p>
  <p role="status">
    if game.boat is some(boat) {
      "Your boat is in {boat.describe()}."
    } else {
      <strong>"Click or tap the chart to place your boat."</strong>
    }
  </p>
  <div class="row">
    <WaryButton class="primary" disabled={game.boat is none} on.press={game.drop_anchor()}>
      <Icon name={icons.anchor}/>"Drop anchor"
    </WaryButton>
    <WaryButton disabled={not @can_look} on.press={look()}>
      <Icon name={icons.eye}/>"Look again (−{second_look_cost} points)"
    </WaryButton>
  </div>
}
