// Reads the view's canvases.
import test_tabs { BrowserTab, css }
import ../rules/island { Summit }
import ../rules/itinerary { Leg, VoyageNumber, puzzle_for }
import ../rules/terrain { Terrain }
import ../rules/truths { modeled_skyline }
import ../rules/waters { Spot }
import ./figures { badge_colors, hex }

pub fn shows_land(tab: BrowserTab) -> Bool {
  width = tab.bounding_box(css("#sky")).width
  tab.color_at(css("#land"), width * 0.5, width * 0.41).a != 0
}

// Whether the painted land ends within four pixels of the model's skyline, all across the view.
pub fn shows_view_from(tab: BrowserTab, terrain: Terrain, spot: Spot) -> Bool {
  width = tab.bounding_box(css("#land")).width
  for column in 1..20 {
    across = F64(column) / 20.0
    height = modeled_skyline(terrain, spot, across) * width
    (x, y) = (across * width, 0.42 * width - height)
    if tab.color_at(css("#land"), x, y - 4.0).a != 0 { return false }
    if height > 6.0 and tab.color_at(css("#land"), x, y + 4.0).a != 255 { return false }
  }

  true
}

// The pixel of the view where a summit's top is from this spot.
pub fn view_pixel(tab: BrowserTab, summit: Summit, spot: Spot) -> (F64, F64) {
  width = tab.bounding_box(css("#overlay")).width
  toward = summit.node.point() - spot.point()
  aside =
    (toward.x.atan2(toward.y).to_degrees() - F64(spot.bearing) / 10.0).floor_mod(360.0) - 180.0
  (width * (0.5 + aside / 110.0), width * (0.42 - 0.68 * F64(summit.height) / toward.length()))
}

// Whether the view has a badge of a summit's color, above where that summit is from this spot.
pub fn has_pin(tab: BrowserTab, summit: Summit, spot: Spot) -> Bool {
  (x, y) = view_pixel(tab, summit, spot)
  for above in 8..60 {
    for beside in [0.0, -2.0, 2.0] {
      color = tab.color_at(css("#overlay"), x + beside, max(y - F64(above), 0.0))
      if hex(color) == badge_colors[summit.number - 1] { return true }
    }
  }

  false
}

// A plume stands out from its sides by more than this, and no fog does.
const plain_plume = 25

// Once the fog has gone, there are only clouds to tell it from, so a fainter one can be made out.
pub const faint_plume = 8

// How many degrees right of the middle a plume is, just above the height of a summit's top, or that
// many widths of the view `higher`. Clouds and fog change smoothly from side to side, so only a
// plume stands out from the mean of its sides.
pub fn plume_angle(
  tab: BrowserTab,
  summit: Summit,
  spot: Spot,
  higher: F64 = 0.0,
  faintest: Int = plain_plume,
) -> F64? {
  (_, top) = view_pixel(tab, summit, spot)
  width = tab.bounding_box(css("#sky")).width
  angles = List.filled_by(97, i => F64(i - 48) / 2.0)
  var found: F64? = none, strongest = faintest

  // Two puffs in three are as gray as the dawn sky, so this reads three puffs' heights.
  for y in [0.003, 0.011, 0.019].map(above => top - (higher + above) * width) {
    sky = angles.map(angle => tab.color_at(css("#sky"), width * (0.5 + angle / 110.0), y))
    for i in 4..angles.size - 4 {
      (left, here, right) = (sky[i - 4], sky[i], sky[i + 4])
      contrast = (here.r - (left.r + right.r) / 2).abs() + (here.b - (left.b + right.b) / 2).abs()
      if contrast > strongest {
        found = angles[i]
        strongest = contrast
      }
    }
  }

  found
}

// Whether the view from a puzzle's own spot has a plume at this angle.
pub fn steams_at(tab: BrowserTab, number: VoyageNumber, leg: Leg, degrees: F64) -> Bool {
  puzzle = puzzle_for(number, leg)
  angle = plume_angle(tab, puzzle.island.summits[0], puzzle.answer) else return false
  angle.is_near(degrees, 1.0)
}

// Whether the view from a puzzle's own spot has no plume anywhere.
pub fn is_cool(tab: BrowserTab, number: VoyageNumber, leg: Leg) -> Bool {
  puzzle = puzzle_for(number, leg)
  plume_angle(tab, puzzle.island.summits[0], puzzle.answer) is none
}

pub fn steams_from_summit_1(tab: BrowserTab, number: VoyageNumber, leg: Leg, spot: Spot) -> Bool {
  summit = puzzle_for(number, leg).island.summits[0]
  angle = plume_angle(tab, summit, spot) else return false
  (x, _) = view_pixel(tab, summit, spot)
  angle.is_near((x / tab.bounding_box(css("#sky")).width - 0.5) * 110.0, 1.0)
}
