import icons { Icon }
import router
import site
import widgets/dialog
import widgets/toasts
import widgets/tooltips
import ./bookmark
import ./chart_table { ChartTable }
import ./game
import ./help { Help }
import ./lookout { Lookout }
import ./notebook { Notebook }
import ./orders { Orders }
import ./presses { WaryButton }
import ./rules/itinerary { leg_count }

const config = site.Config { base: "./" }

// The site may be in any folder, so replacing the address mustn't change its path.
claim before router.replace(to) { to.as_str().starts_with("?") }

view Page() {
  <main
    class="light"
    class.revealing={game.stage is :revealed(_)}
    class.noting={game.can_note}
    on.keydown={notebook.hear_key(event)}
  >
    <Masthead/>
    <Lookout/>
    <ChartTable/>
    <Orders/>
    if game.can_note { <Notebook/> }
    <toasts.ToastList/>
    <tooltips.Tooltips/>
  </main>
}

// This isn't dialog.confirm, whose buttons can't be wary.
view QuestionOfLeaving(on.close) {
  <dialog.AlertDialog
    class="confirm"
    aria-labelledby="question"
    aria-describedby="question-detail"
    on.close={on.close()}
  >
    <h2 id="question">"Leave this voyage?"</h2>
    <p id="question-detail">
      "You'll go back to the practice island, and this score won't be kept."
    </p>
    <div class="confirm-buttons">
      <button autofocus on.click={on.close()}>"Stay"</button>
      <WaryButton
        class="primary"
        on.press={
          bookmark.abandon_voyage()
          on.close()
        }
      >
        "Leave"
      </WaryButton>
    </div>
  </dialog.AlertDialog>
}

view Masthead() {
  var shows_help = false
  var asks_to_leave = false

  <header>
    <h1>"Where Was This Sketched"</h1>
    if game.trip is some(trip) {
      <p class="tally">
        "Island {game.island_id.leg.number()} of {leg_count} · "
        <strong>{trip.total().with_noun("point", "points")}</strong>
      </p>
      <button
        class="ghost icon"
        aria-label="Leave the voyage"
        data-tip="Leave the voyage"
        on.click={@asks_to_leave = true}
      >
        <Icon name={icons.log_out}/>
      </button>
    }
    <button
      class="ghost icon"
      aria-label="Help"
      data-tip="How to read an island"
      on.click={@shows_help = true}
    >
      <Icon name={icons.circle_question_mark}/>
    </button>
  </header>
  if @shows_help { <Help on.close={@shows_help = false}/> }
  if @asks_to_leave { <QuestionOfLeaving on.close={@asks_to_leave = false}/> }
}
