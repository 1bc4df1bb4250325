import vectors { Vec3, vec3 }

// Red, green and blue, each from 0 to 255.
pub type Color = Vec3<F64>

pub fn rgb(hex: Int) -> Color { vec3(F64(hex >> 16), F64((hex >> 8) & 255), F64(hex & 255)) }

pub fn css(color: Color, opacity: F64 = 1.0) -> Text {
  "rgb({color.x.round()} {color.y.round()} {color.z.round()} / {opacity.to_fixed(3)})"
}

// The land's color at sea level, and at every 250 m above it.
const tints = [rgb(0xeee5bd), rgb(0xe6c68a), rgb(0xd69a62), rgb(0xb8664a), rgb(0x86413d)]

// The chart and the view both color the land by its height.
pub fn land_tint(height: F64) -> Color {
  position = (height / 250.0).clamp(0.0, 4.0)
  below = position.to_int_clamped(0, 3)
  tints[below].mix(tints[below + 1], position - F64(below))
}
