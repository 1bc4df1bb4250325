import random
import ./eruption { erupt }
import ./puzzle { sampled_spots }
import ./sight { Ground, ray_across }
import ./shapes { spot_at, twin_peaks }

test "two peaks change order round the coast, and the high one hides the low one" {
  island = twin_peaks()
  expect left_to_right(sightings_from(island, spot_at(180))) == "1, 2"
  expect left_to_right(sightings_from(island, spot_at(270))) == "1 (2 is hidden)"
  expect left_to_right(sightings_from(island, spot_at(0))) == "2, 1"
  expect left_to_right(sightings_from(island, spot_at(91))) == "1, 2"
}

test "a hidden summit is blocked at the crest in front of it" {
  far = sightings_from(twin_peaks(), spot_at(270))[1]
  expect (far.blocked_at else 0.0).is_near(2400.0, 0.01)
  expect far.rise.is_near(500.0 / 3600.0, 1e-9)
}

test "a summit is hidden just when a straight line to it runs into ground over 350 m short of it" {
  var rng = random.new(each(0..3))
  island = erupt(edit rng, 6)
  for degrees in 0..360 by 15 {
    eye = spot_at(degrees).point()
    for seen in sightings_from(island, spot_at(degrees)) {
      // This finds how high a mast at the summit would have to reach to be seen.
      var needed = 0.0
      for step in 1..2000 {
        share = F64(step) / 2000.0
        if (1.0 - share) * (seen.summit.node.point() - eye).length() <= 350.0 { break }
        ground = island.terrain.height_at(eye.mix(seen.summit.node.point(), share))
        needed = max(needed, ground / share)
      }

      // The game samples the ground less finely, so it can miss the last few meters of a crest.
      covered = needed - F64(seen.summit.height)
      expect if seen.is_hidden() { covered > -1.0 } else { covered < 8.0 }
    }
  }
}

// Takes the land that's painted where a summit's top would be, and gives the depth of the deepest
// valley between the two. It's 0 if nothing is painted in front of the top.
fn valley_behind_cover(terrain: Terrain, spot: Spot, seen: Sighting) -> F64 {
  ray = ray_across(spot, seen.across)
  distance = (seen.summit.node.point() - spot.point()).length()
  var cover: Ground? = none
  ray.walk(terrain, ground => {
    if cover is none and ground.distance < distance and ground.rise > seen.rise { cover = ground }
  })

  var meters = cover?.distance else distance, highest = 0.0, deepest = 0.0
  while meters < distance {
    height = terrain.height_at(ray.at(meters))
    highest = max(highest, height)
    deepest = max(deepest, highest - height)
    meters += 10.0
  }

  deepest
}

// This tells one hill from another as a walker would, by the valley between them. A dip of 5 to
// 50 m could be called either way.
test "a summit is hidden if another hill is painted over it, and never by its own slopes" {
  set_time_limit(2m)
  seed = each(0..12)
  var rng = random.new(seed)
  island = erupt(edit rng, 3 + seed % 4)
  var wrongly_shown = List<(Int, Spot)>(), wrongly_hidden = List<(Int, Spot)>()
  for spot in sampled_spots {
    for seen in sightings_from(island, spot) {
      valley = valley_behind_cover(island.terrain, spot, seen)
      if valley > 50.0 and not seen.is_hidden() { wrongly_shown.push((seen.summit.number, spot)) }
      if valley < 5.0 and seen.is_hidden() { wrongly_hidden.push((seen.summit.number, spot)) }
    }
  }

  expect (wrongly_shown, wrongly_hidden) == ([], [])
}
