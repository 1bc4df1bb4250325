// Making and removing notes, by buttons or keys.
import icons { Icon }
import widgets/shortcuts { Command }
import ./drawing/badge { badge_color }
import ./game
import ./presses
import ./rules/island { Summit }
import ./rules/note { Note, Relation }

// A note takes three presses: a summit, how it stands, and another summit.
data Draft { subject: Summit, relation: Relation? = none }

var draft: Draft? = none
var was_refused = false

live has_water = game.notes.leave_water()

task turn_the_page {
  restart on game.island_id, game.stage

  start_afresh()
}

fn start_afresh() {
  @draft = none
  @was_refused = false
}

// Choosing a note's first summit again takes it back.
fn choose_summit(summit: Summit) {
  begun = @draft
  start_afresh()
  if begun?.subject == summit { return }
  if begun is some(Draft { subject, relation: some(relation) }) {
    @was_refused = not game.make_note(Note { subject, relation, other: summit })
  } else {
    @draft = Draft { subject: summit }
  }
}

fn choose_relation(relation: Relation) {
  if edit @draft is some(draft) { draft.relation = relation }
}

fn remove(note: Note) {
  @was_refused = false
  game.remove_note(note)
}

fn take_back() {
  if @draft is none and game.notes.list.last() is some(last) { remove(last) }
  start_afresh()
}

pub type Stroke = summit(Summit) | relation(Relation) | take_back

pub const note_keys = [
  Command { id: Stroke.relation(:left_of), label: "Left of", keys: "l" },
  Command { id: Stroke.relation(:in_front_of), label: "In front of", keys: "f" },
  Command { id: Stroke.take_back, label: "Take back the last note", keys: "backspace" },
]

live summit_keys = game.puzzle.island.summits.filter(it => it.number <= 9).map(summit => {
  Command { id: Stroke.summit(summit), label: "Summit {summit.number}", keys: "{summit.number}" }
})

var listener = shortcuts.Listener()

// These keys work wherever the focus is, since a glimpse leaves no time to move it.
pub fn hear_key(event: KeyEvent) {
  if not game.can_note or presses.is_held(event) { return }
  stroke = @listener.press(event, @summit_keys + note_keys) else return
  match stroke {
    :summit(summit) => choose_summit(summit)
    :relation(relation) => choose_relation(relation)
    :take_back => take_back()
  }
}

fn how_they_fit() -> Text {
  if game.notes.list.is_empty() { return "" }
  if not @has_water {
    return "Your notes leave little or no water. One may be false."
  }

  boat = game.boat else return ""
  broken = game.notes.first_broken(boat) else return "Your boat fits your notes."
  "From your boat, {broken.words()} is false."
}

pub view Notebook() {
  // This takes the focus from a note that's removed. On the chart, a second Enter would anchor.
  <section id="notebook" class="notebook" aria-label="Notes" tabindex="-1">
    <Pad/>
    <div class="remarks">
      <p class="fit" role="status">{how_they_fit()}</p>
      if @was_refused {
        <p class="refusal" role="alert">"Four notes at most. Remove one first."</p>
      }
    </div>
    <ol>
      for note in game.notes.list key note.words() {
        <li>
          <button aria-label="Remove {note.words()}" on.click={remove(note)}>
            {note.words()}<Icon name={icons.x}/>
          </button>
        </li>
      }
    </ol>
  </section>
}

view Pad() {
  <div class="pad" role="group" aria-label="Make a note">
    <span>"Note"</span>
    for summit in game.puzzle.island.summits {
      <button
        aria-label="Summit {summit.number}"
        aria-pressed={@draft?.subject == summit}
        on.click={choose_summit(summit)}
      >
        <b style.background-color={badge_color(summit)}>{summit.number}</b>
      </button>
    }
    for relation in Relation.all {
      <button
        class="relation"
        aria-disabled={@draft is none}
        aria-pressed={@draft?.relation == relation}
        on.click={choose_relation(relation)}
      >
        {relation.words}
      </button>
    }
  </div>
}
