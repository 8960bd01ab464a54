// The colors of the screen's shades, and of the lock indicator.
import ./gif { Color }
import ./screen { brightest_shade, darkest_shade, mask_shade }

pub const searching_shade: u8 = brightest_shade + 1
pub const locked_shade: u8 = brightest_shade + 2

pub const colors: List<Color> = List.filled_by(locked_shade + 1, shade => color_of(u8(shade)))

fn color_of(shade: u8) -> Color {
  if shade == mask_shade { return Color { red: 12, green: 9, blue: 8 } }
  if shade == searching_shade { return Color { red: 200, green: 30, blue: 30 } }
  if shade == locked_shade { return Color { red: 70, green: 230, blue: 90 } }

  // A neon lamp is deep red when it's dim, and orange when it's bright.
  glow = F64(shade - darkest_shade) / F64(brightest_shade - darkest_shade)
  Color {
    red: channel(36.0 + 219.0 * glow.pow(0.8)),
    green: channel(14.0 + 136.0 * glow.pow(1.5)),
    blue: channel(10.0 + 50.0 * glow.pow(3.0)),
  }
}

fn channel(level: F64) -> u8 { u8(level.round().to_int_clamped(0, 255)) }
