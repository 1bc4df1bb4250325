// The chart, as a part of the page.
import browser
import ./drawing/badge { badge_color }
import ./drawing/chart { draw_chart }
import ./drawing/sheet { Sheet, device_width }
import ./game { IslandId }

fn keep_chart_drawn(canvas: HTMLCanvasElement) {
  var drawn: (IslandId, Int)? = none
  loop {
    wanted = (game.island_id, device_width(canvas))
    if drawn != wanted { draw_chart(Sheet.blank(canvas), game.puzzle.island) }
    drawn = wanted
    _ = await Window.next_frame()
  }
}

pub view ChartTable() {
  <section class="chart-table" aria-label="Survey chart">
    <div class="chart">
      <canvas
        id="rings"
        role="img"
        aria-label="The island's contours"
        on.mount={await keep_chart_drawn(element)}
      ></canvas>
    </div>
    <ol class="summits" aria-label="Summits">
      for summit in game.puzzle.island.summits {
        <li>
          <b style.background-color={badge_color(summit)}>{summit.number}</b>" {summit.height} m"
        </li>
      }
    </ol>
  </section>
}
