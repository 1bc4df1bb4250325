// The colors of each time of day.
import ../rules/itinerary { Light }
import ./colors { Color, rgb }

// `sun` and `shade` are the light that falls on slopes that face the sun, and on those that don't.
pub data Weather { sky: Color, haze: Color, sea: Color, sun: Color, shade: Color }

fn Weather.new(sky: Int, haze: Int, sea: Int, sun: Int, shade: Int) -> Weather {
  Weather { sky: rgb(sky), haze: rgb(haze), sea: rgb(sea), sun: rgb(sun), shade: rgb(shade) }
}

pub table weather_at(light: Light) -> Weather {
  :dawn    => Weather(0x9fb0d3, 0xfbdcc6, 0x4f7592, 0xffe6d6, 0x55557e)
  :morning => Weather(0x8ec3dc, 0xf6f0da, 0x2f7384, 0xfff8e8, 0x4d5a7a)
  :noon    => Weather(0x66abdc, 0xe0f0f2, 0x1d688e, 0xffffff, 0x566486)
  :sunset  => Weather(0xd39a9a, 0xffdd9e, 0x59587e, 0xffd9a8, 0x533f66)
  :dusk    => Weather(0x56619f, 0xf0c3b4, 0x2e3c68, 0xdcc2d2, 0x383862)
}
