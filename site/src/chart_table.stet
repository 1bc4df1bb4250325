// The chart, as a part of the page.
import browser
import ./drawing/badge { badge_color }
import ./drawing/chart { draw_chart }
import ./drawing/sheet { keep_drawn }
import ./game

pub view ChartTable() {
  <section class="chart-table" aria-label="Survey chart">
    <div class="chart layers">
      <canvas
        id="rings"
        role="img"
        aria-label="The island's contours"
        on.mount={
          await keep_drawn(
            element,
            () => game.island_id,
            sheet => draw_chart(sheet, game.puzzle.island),
          )
        }
      ></canvas>
    </div>
    <ol class="summits" aria-label="Summits">
      for summit in game.puzzle.island.summits {
        <li>
          <b style.background-color={badge_color(summit)}>{summit.number}</b>" {summit.height} m"
        </li>
      }
    </ol>
  </section>
}
