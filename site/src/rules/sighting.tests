import random
import ./eruption { erupt }
import ./shapes { spot_at, twin_peaks }

test "two peaks change order round the coast, and the high one hides the low one" {
  island = twin_peaks()
  expect left_to_right(sightings_from(island, spot_at(180))) == "1, 2"
  expect left_to_right(sightings_from(island, spot_at(270))) == "1 (2 is hidden)"
  expect left_to_right(sightings_from(island, spot_at(0))) == "2, 1"
  expect left_to_right(sightings_from(island, spot_at(91))) == "1, 2"
}

test "a hidden summit is blocked at the crest in front of it" {
  far = sightings_from(twin_peaks(), spot_at(270))[1]
  expect (far.blocked_at else 0.0).is_near(2400.0, 0.01)
  expect far.rise.is_near(500.0 / 3600.0, 1e-9)
}

test "a summit is hidden just when a straight line to it runs into the ground" {
  var rng = random.new(each(0..3))
  island = erupt(edit rng, 6)
  for degrees in 0..360 by 15 {
    eye = spot_at(degrees).point()
    for seen in sightings_from(island, spot_at(degrees)) {
      // This finds how high a mast at the summit would have to reach to be seen.
      var needed = 0.0
      for step in 1..2000 {
        share = F64(step) / 2000.0
        ground = island.terrain.height_at(eye.mix(seen.summit.node.point(), share))
        needed = max(needed, ground / share)
      }

      // The game samples the ground less finely, so it can miss the last few meters of a crest.
      covered = needed - F64(seen.summit.height)
      expect if seen.is_hidden() { covered > 7.0 } else { covered < 16.0 }
    }
  }
}
