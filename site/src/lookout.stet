// The view from the boat, as a part of the page.
import browser
import ./drawing/backdrop { draw_backdrop }
import ./drawing/panorama { draw_land }
import ./drawing/relief { Relief }
import ./drawing/sheet { Sheet, device_width, keep_drawn }
import ./drawing/weather { weather_at }
import ./game

// More columns of land than this would slow the boat down, and the ink lines stay sharp anyway.
const most_columns = 720

live weather = weather_at(game.island_id.leg.light)

fn draw_island(sheet: Sheet) {
  columns = min(device_width(sheet.pen.canvas), most_columns)
  draw_land(sheet, Relief(game.puzzle.island.terrain, game.boat, @weather, columns, true))
}

// The time by which the clouds and the waves move.
var seconds = 0.0

task stir_the_air {
  while not Window.matches_media("(prefers-reduced-motion: reduce)") {
    @seconds = (await Window.next_frame()) / 1000.0
  }
}

pub view Lookout() {
  <figure class="lookout">
    <div class="layers" role="img" aria-label="The view from the boat">
      <canvas
        on.mount={
          await keep_drawn(
            element,
            () => (@weather, @seconds),
            sheet => draw_backdrop(sheet, @weather, @seconds),
          )
        }
      ></canvas>
      <canvas
        id="land"
        on.mount={
          await keep_drawn(element, () => (game.island_id, game.boat), sheet => draw_island(sheet))
        }
      ></canvas>
    </div>
  </figure>
}
