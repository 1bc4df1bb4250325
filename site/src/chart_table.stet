// The chart, and steering the boat on it.
import browser
import widgets/shortcuts { Command }
import ./drawing/badge { badge_color }
import ./drawing/chart { Tracing, draw_chart, point_at }
import ./drawing/chart_marks
import ./drawing/sheet { Sheet, keep_drawn }
import ./game
import ./presses
import ./rules/clue_words { line_for }
import ./rules/waters { Spot }

pub type Maneuver = clockwise | counterclockwise | closer | farther | anchor

pub const helm_keys = [
  Command { id: Maneuver.clockwise, label: "Sail clockwise", keys: "left" },
  Command { id: Maneuver.counterclockwise, label: "Sail counterclockwise", keys: "right" },
  Command { id: Maneuver.closer, label: "Sail closer", keys: "up" },
  Command { id: Maneuver.farther, label: "Sail farther out", keys: "down" },
  Command { id: Maneuver.anchor, label: "Drop anchor", keys: "enter" },
]

// Readies the arrow keys.
pub fn focus_chart() { Window.focus("chart") }

fn carry_out(maneuver: Maneuver, press: KeyEvent) {
  if maneuver == :anchor and not presses.is_meant(press) { return }
  presses.rule_out_a_double()
  match maneuver {
    :clockwise => game.nudge(clockwise: 25)
    :counterclockwise => game.nudge(clockwise: -25)
    :closer => game.nudge(outward: -100)
    :farther => game.nudge(outward: 100)
    :anchor => game.drop_anchor()
  }
}

fn steer_toward(event: PointerEvent) {
  presses.rule_out_a_double()
  game.steer_to(Spot.nearest_to(point_at(event.x / event.width, event.y / event.height)))
}

live tracing = Tracing(game.puzzle.island)

live clue_line = if game.clue is some(clue) { line_for(clue, game.puzzle.island) } else { none }

fn keep_rings_drawn(canvas: HTMLCanvasElement) {
  await keep_drawn(
    canvas,
    () => (game.island_id, game.notes, @clue_line),
    sheet => draw_chart(sheet, game.puzzle.island, @tracing, game.notes.list, @clue_line),
  )
}

fn keep_marks_drawn(canvas: HTMLCanvasElement) {
  await keep_drawn(
    canvas,
    () => (game.island_id, game.stage, game.boat),
    sheet => draw_marks(sheet),
  )
}

fn draw_marks(sheet: Sheet) {
  match game.stage {
    :practice => chart_marks.draw_hint(sheet, "Drag the boat round the island")
    :guessing if game.boat is none => chart_marks.draw_hint(sheet, "Place your boat in this ring")
    else => {}
  }

  boat = game.boat else return
  chart_marks.draw_beam(sheet, boat)
  if game.is_exploring {
    chart_marks.shade_hidden_ground(sheet, game.puzzle.island.terrain, boat)
  }

  chart_marks.draw_sight_lines(sheet, boat, game.sightings)
  if game.stage is :revealed(fix) { chart_marks.draw_passage(sheet, fix) }
  chart_marks.draw_boat(sheet, boat)
}

pub view ChartTable() {
  <section class="chart-table">
    <Chart/>
    <ol class="summits" aria-label="Summits">
      for summit in game.puzzle.island.summits {
        <li>
          <b style.background-color={badge_color(summit)}>{summit.number}</b>" {summit.height} m"
        </li>
      }
    </ol>
  </section>
}

view Chart() {
  // The pointer that's dragging the boat.
  var held_by: Int? = none
  var listener = shortcuts.Listener()

  <div
    id="chart"
    class="chart layers"
    class.steerable={game.stage != :waiting}
    role="application"
    aria-label="Survey chart. The arrow keys move the boat."
    tabindex="0"
    on.keydown={
      if @listener.press(event, helm_keys) is some(maneuver) { carry_out(maneuver, event) }
    }
    on.pointerdown={
      if event.button != 0 { return }
      @held_by = event.id
      steer_toward(event)
    }
    on.pointermove={if @held_by == event.id { steer_toward(event) }}
    on.pointerup={if @held_by == event.id { @held_by = none }}
    on.pointercancel={@held_by = none}
  >
    <canvas id="rings" on.mount={await keep_rings_drawn(element)}></canvas>
    <canvas id="marks" on.mount={await keep_marks_drawn(element)}></canvas>
  </div>
}
