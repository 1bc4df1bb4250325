import random
import ../rules/eruption { erupt }
import ../rules/shapes { spot_at, twin_peaks }
import ../rules/waters { nearest }
import ./weather { weather_at }

test "a near peak gets a line of ink where it stands in front of a far one" {
  relief = Relief(twin_peaks().terrain, spot_at(90), weather_at(:noon), 101, false)
  expect relief.crests[50].map(crest => crest.height.round()) == [500.0, 900.0]
  expect relief.crests[0].is_empty()
}

test "every summit fits in the view, even from the nearest water" {
  var rng = random.new(each(0..40))
  for summit in erupt(edit rng, 6).summits {
    distance = F64(nearest) - summit.node.point().length()
    expect F64(summit.height) / distance * height_scale < sky_height
  }
}
