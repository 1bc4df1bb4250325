// The view from the boat, as a part of the page.
import browser
import ./drawing/backdrop { draw_backdrop, draw_fog, draw_steam }
import ./drawing/panorama
import ./drawing/relief { Relief }
import ./drawing/sheet { Sheet, device_width, keep_drawn }
import ./drawing/weather { weather_at }
import ./frames { each_frame, is_motion_reduced }
import ./game
import ./rules/sighting { left_to_right, sightings_from }
import ./rules/skyline { skyline_from }

// More columns of land than this would slow the boat down, and the ink lines stay sharp anyway.
const most_columns = 720

// The fog takes this many milliseconds to lift, and as many to close.
const fog_fade = 500.0

// The time by which the clouds and the waves move.
var seconds = 0.0

live weather = weather_at(game.island_id.leg.light)
live is_glimpsing = game.glimpse_left is not none
live fog = fog_thickness()
live sketch = skyline_from(game.puzzle.island.terrain, game.true_spot, columns: most_columns)

task stir_the_air {
  if is_motion_reduced() { return }
  await each_frame(F64.infinity(), elapsed => @seconds = elapsed / 1000.0)
}

// On a small screen, the view may have been scrolled away when an island or a glimpse begins.
// Nothing moves as the fog closes, since the player may be aiming at the chart. Scrolling a reveal
// is left to reading.stet.
task stay_in_sight {
  restart on game.stage, @is_glimpsing

  is_beginning = @is_glimpsing or game.stage is :practice | :waiting
  if not is_beginning { return }
  await next_draw()
  Window.scroll_into_view("lookout")
}

// From 0 when the view is clear to 1 when it's lost.
fn fog_thickness() -> F64 {
  if game.is_exploring { return 0.0 }
  left = game.glimpse_left else return 1.0
  max(1.0 - min(left, game.glimpse_length - left) / fog_fade, 0.0)
}

fn keep_sky_drawn(canvas: HTMLCanvasElement) {
  await keep_drawn(
    canvas,
    () => (game.island_id, game.is_steaming, game.eye, @fog, @seconds),
    sheet => draw_sky(sheet),
  )
}

fn draw_sky(sheet: Sheet) {
  draw_backdrop(sheet, @weather, @seconds)
  if game.is_steaming
      and game.eye is some(eye)
      and sightings_from(game.puzzle.island, eye).first() is some(vent) {
    draw_steam(sheet, panorama.to_pixel(sheet, vent.across, vent.rise), @seconds, 1.0 - @fog)
  }

  if @fog > 0.0 { draw_fog(sheet, @weather, @seconds, @fog) }
}

fn keep_land_drawn(canvas: HTMLCanvasElement) {
  await keep_drawn(canvas, () => (game.island_id, game.stage, game.eye), sheet => draw_land(sheet))
}

fn draw_land(sheet: Sheet) {
  eye = game.eye else return
  columns = min(device_width(sheet.pen.canvas), most_columns)
  relief = Relief(game.puzzle.island.terrain, eye, @weather, columns, game.is_exploring)
  panorama.draw_land(sheet, relief)
}

fn keep_overlay_drawn(canvas: HTMLCanvasElement) {
  await keep_drawn(canvas, () => (game.stage, game.sightings), sheet => draw_overlay(sheet))
}

// What's laid over the land: the summits' pins, and in a reveal, the sketch's red outline.
fn draw_overlay(sheet: Sheet) {
  if game.stage is :revealed(_) { panorama.draw_outline(sheet, @sketch) }
  panorama.draw_pins(sheet, game.sightings)
}

pub view Lookout() {
  <figure id="lookout" class="lookout">
    <div class="layers" role="img" aria-label="The view from sea level">
      <canvas id="sky" on.mount={await keep_sky_drawn(element)}></canvas>
      <canvas
        id="land"
        style.opacity="{1.0 - @fog}"
        on.mount={await keep_land_drawn(element)}
      ></canvas>
      <canvas id="overlay" on.mount={await keep_overlay_drawn(element)}></canvas>
      if game.glimpse_left is some(left) {
        <div class="fuse" style.width="{100.0 * left / game.glimpse_length}%"></div>
      }
    </div>
    <figcaption><Caption/></figcaption>
  </figure>
}

view Caption() {
  if game.glimpse_left is some(left) {
    <span>
      if game.has_stirred { "Steam marks summit 1" } else { "What the sailor saw" }
    </span>
    <span role="timer">"The fog closes in {(left / 1000.0).ceil().to_fixed(0)} s"</span>
  } else if game.eye is some(eye) {
    <span>"From {eye.describe()}"</span>
    <span>"Left to right: {left_to_right(game.sightings)}"</span>
  } else {
    <span>"Fog hides the island"</span>
  }
}
