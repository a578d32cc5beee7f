// The colors of strings. Each is known by a letter, and a palette says how to draw it.
import colors

pub const color_count = 26

// The position of the color's letter in the alphabet.
pub type Color = Int where 0 <= it < color_count

// Accepts either case.
pub fn from_letter(character: Char) -> Color? {
  Color.of(Int(character.lower_ascii()) - Int(Char('a')))
}

pub fn letter(color: Color) -> Char { Char(u8(color + 'A')) }

// The name is as the user wrote it, such as "crimson" or "#d22".
pub type Dye { pub readonly name: Text, pub readonly rgb: colors.Color }

// Returns none unless this is an opaque CSS color.
pub fn Dye.parse(name: Str) -> Dye? {
  rgb = try colors.parse(name)
  if rgb.alpha() == 255 { Dye { name, rgb } } else { none }
}

const default_dyes: [Str; color_count] = [
  "aquamarine", "royalblue", "cyan", "darkgreen", "gray", "fuchsia", "forestgreen", "hotpink",
  "indigo", "mediumseagreen", "black", "lime", "maroon", "navy", "orange", "purple", "pink",
  "red", "skyblue", "teal", "saddlebrown", "violet", "white", "tan", "yellow", "olive",
]

pub data Palette { chosen: Map<Color, Dye> = Map() }

pub fn Palette.dye(self, color: Color) -> Dye {
  if @chosen.get(color) is some(dye) { return dye }
  Dye.parse(default_dyes[color]) else panic("every default is a CSS color")
}

test "a letter of either case names a color" (color: Color) {
  expect from_letter(letter(color)) == color
  expect from_letter(letter(color).lower_ascii()) == color
}

expect from_letter(each('@', '[', '`', '{', '1', 'é')) is none

test "no two letters have the same default dye" {
  expect Set.of(List.filled_by(color_count, color => Palette {}.dye(color).rgb.rgba)).size == 26
}
