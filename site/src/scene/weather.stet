// The light on each stage.
import ../rules/stage { Stage }
import ./color { Color, hex }

// `light` tints everything solid, and `beam` is how strongly the headlamps show.
pub data Weather { sky: Color, fog: Color, sun: Color, light: Color, beam: F64, sight: F64 }

pub fn Weather.of(stage: Stage) -> Weather {
  (sky, fog, sun, light, beam) = match stage.leg {
    :dawn => (0xa9c3c9, 0xe4e6da, 0xfff6d8, 0xffffff, 0.0)
    :dusk => (0x80698f, 0xe3ae93, 0xffe0a3, 0xf5c6b4, 0.05)
    :night => (0x0b1226, 0x2c3b55, 0xc9d8f2, 0x7d8fbd, 0.11)
  }

  Weather {
    sky: hex(sky),
    fog: hex(fog),
    sun: hex(sun),
    light: hex(light),
    beam,
    sight: F64(stage.sight()),
  }
}

pub fn Weather.lit(self, color: Color) -> Color {
  Color {
    red: color.red * @light.red,
    green: color.green * @light.green,
    blue: color.blue * @light.blue,
  } / 255.0
}

// How much of a thing the fog hides, from 0 to 1, if it's this many meters from the car.
pub fn Weather.haze(self, meters: F64) -> F64 {
  // It begins a little behind the car, and less so if it's thick, or it would hide the car too.
  behind = min(@sight / 9.0, 4.0)
  part = ((meters + behind) / (@sight + behind)).clamp(0.0, 1.0)
  1.0 - (1.0 - part).pow(1.5)
}
