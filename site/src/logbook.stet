// The end of a voyage: each island's score, and a way back to its reveal.
import fields
import icons { Icon }
import extra/data_table
import widgets/dialog
import widgets/toasts
import ./bookmark
import ./game
import ./presses { WaryButton }
import ./rules/itinerary { Leg, island_name, leg_count }
import ./rules/voyage { Voyage, full_points }

data Entry { leg: Leg, island: Text, off_by: Text, looks: Int, points: Int }
Entry is fields.Fields

table rank_for(total: Int) -> Str {
  0..=149   => "Deckhand"
  150..=274 => "Lookout"
  275..=374 => "Pilot"
  375..=449 => "Navigator"
  else      => "Master surveyor"
}

fn standing(trip: Voyage) -> Text {
  "{rank_for(trip.total())}, with {trip.total()} of {leg_count * full_points} points"
}

fn copy_challenge(trip: Voyage) {
  link = bookmark.link_to_share()
  if await Clipboard.write("Where Was This Sketched? {standing(trip)}. Your turn: {link}") {
    toasts.show("Copied your score, and a link to these islands.", kind: :success)
  } else {
    toasts.show("That couldn't be copied. Send your friend this page's address.", kind: :error)
  }
}

fn entries_of(trip: Voyage) -> List<Entry> {
  List.filled_by(trip.log.size, i => {
    (leg, fix) = (Leg.all[i], trip.log[i])
    off_by = "{fix.meters_off().with_commas()} m"
    Entry {
      leg,
      island: island_name(trip.number, leg),
      off_by,
      looks: fix.looks,
      points: fix.points(),
    }
  })
}

pub view Logbook(trip: Voyage, on.close) {
  live columns = [
    data_table.column("island", "Island", sortable: false),
    data_table.column("off_by", "Off by", sortable: false, numeric: true),
    data_table.column("looks", "Looks", sortable: false, numeric: true),
    data_table.column("points", "Points", sortable: false, numeric: true),
  ]
  live table = data_table.table(entries_of(trip), entry => entry.leg.name, @columns)

  <dialog.Dialog class="logbook" aria-label="Logbook" on.close={on.close()}>
    <hgroup>
      <p>"The logbook of voyage {trip.number}"</p>
      <h2 tabindex="-1" autofocus>{standing(trip)}</h2>
    </hgroup>
    <data_table.Table table={@table} label="Islands" cards={false}>
      view cell(entry, field) {
        if field == "island" {
          <WaryButton
            class="link"
            aria-label="Revisit {entry.island}"
            on.press={
              game.revisit(entry.leg)
              on.close()
            }
          >
            {entry.island}
          </WaryButton>
        } else {
          "{@table.cell_text(entry, field)}"
        }
      }
    </data_table.Table>
    (true_notes, all_notes) = trip.note_tally()
    if all_notes > 0 {
      <p class="note-tally">"Notes: {true_notes} of {all_notes} true"</p>
    }
    <p class="muted">"Choose an island to sail its passage again."</p>
    <div class="row">
      <WaryButton class="primary" on.press={bookmark.set_sail_anywhere()}>
        <Icon name={icons.dices}/>"New voyage"
      </WaryButton>
      <button on.click={await copy_challenge(trip)}>
        <Icon name={icons.link}/>"Challenge a friend"
      </button>
      <button class="ghost end" on.click={on.close()}>"Close"</button>
    </div>
  </dialog.Dialog>
}
