// What the player is told once their guess is in.
import icons { Icon }
import ./game
import ./rules/voyage { Fix, bullseye, most_looks, second_look_cost }

fn verdict(meters_off: Int) -> Str {
  if meters_off <= bullseye { return "Spot on!" }
  match meters_off {
    0..=600 => "Close by."
    601..=1500 => "In the right waters."
    else => "Off course."
  }
}

pub view Reveal(fix: Fix) {
  // The heading takes the focus, and not the button, so a second Enter can't skip the reveal.
  <h2 tabindex="-1" autofocus>
    "{verdict(fix.meters_off())} {fix.meters_off().with_commas()} m off, "
    "for {fix.points().with_noun("point", "points")}"
    if fix.looks == most_looks { <small>" with −{second_look_cost} for looking again"</small> }
  </h2>
  <div class="row">
    if game.trip?.is_over() == false {
      <button class="primary" on.click={game.sail_on()}>
        "Next island"<Icon name={icons.arrow_right}/>
      </button>
    }
  </div>
}
