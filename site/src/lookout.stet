// The view from the boat, as a part of the page.
import browser
import ./drawing/backdrop { draw_backdrop }
import ./drawing/panorama
import ./drawing/relief { Relief }
import ./drawing/sheet { Sheet, device_width, keep_drawn }
import ./drawing/weather { weather_at }
import ./frames { each_frame, is_motion_reduced }
import ./game
import ./rules/sighting { left_to_right }

// More columns of land than this would slow the boat down, and the ink lines stay sharp anyway.
const most_columns = 720

// The time by which the clouds and the waves move.
var seconds = 0.0

live weather = weather_at(game.island_id.leg.light)

task stir_the_air {
  if is_motion_reduced() { return }
  await each_frame(F64.infinity(), elapsed => @seconds = elapsed / 1000.0)
}

fn keep_sky_drawn(canvas: HTMLCanvasElement) {
  await keep_drawn(canvas, () => (@weather, @seconds), sheet => draw_sky(sheet))
}

fn draw_sky(sheet: Sheet) { draw_backdrop(sheet, @weather, @seconds) }

fn keep_land_drawn(canvas: HTMLCanvasElement) {
  await keep_drawn(canvas, () => (game.island_id, game.boat), sheet => draw_land(sheet))
}

fn draw_land(sheet: Sheet) {
  columns = min(device_width(sheet.pen.canvas), most_columns)
  panorama.draw_land(sheet, Relief(game.puzzle.island.terrain, game.boat, @weather, columns, true))
}

fn keep_notes_drawn(canvas: HTMLCanvasElement) {
  await keep_drawn(canvas, () => game.sightings, sheet => draw_notes(sheet))
}

fn draw_notes(sheet: Sheet) { panorama.draw_pins(sheet, game.sightings) }

pub view Lookout() {
  <figure class="lookout">
    <div class="layers" role="img" aria-label="The view from sea level">
      <canvas id="sky" on.mount={await keep_sky_drawn(element)}></canvas>
      <canvas id="land" on.mount={await keep_land_drawn(element)}></canvas>
      <canvas id="notes" on.mount={await keep_notes_drawn(element)}></canvas>
    </div>
    <figcaption>
      <span>"From {game.boat.describe()}"</span>
      <span>"Left to right: {left_to_right(game.sightings)}"</span>
    </figcaption>
  </figure>
}
