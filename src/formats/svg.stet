// What the two pictures share.
import colors
import markup

pub const ink = "#2d2a32"

pub fn document(title: Str, width: Int, height: Int, background: Str, parts: [Html]) -> Text {
  picture: Html = """
    <svg xmlns="http://www.w3.org/2000/svg" width="{width}" height="{height}" viewBox="0 0 {width} {height}"
      font-family="Verdana, DejaVu Sans, sans-serif" stroke-linecap="round" stroke-linejoin="round">
    <title>{title}</title>
    <rect width="{width}" height="{height}" fill="{background}"/>
    {parts}</svg>

    """

  picture.xml()
}

pub fn hex(color: colors.Color) -> Text { "#{(color.rgba >> 8).hex(6)}" }

// The color for a mark that has to be read against this one.
pub fn ink_on(color: colors.Color) -> Str {
  (lightness, _, _) = color.to_oklab()
  if lightness > 0.66 { ink } else { "#ffffff" }
}

pub type Anchor = start | middle | end

// `y` is the middle of the line.
pub fn label(x: Int, y: Int, size: Int, anchor: Anchor, text: Str, fill: Str = ink) -> Html {
  """
    <text x="{x}" y="{y + size * 36 / 100}" font-size="{size}" text-anchor="{anchor.name}" fill="{fill}">{text}</text>

    """
}

// A generous guess, since the viewer chooses the font.
pub fn label_width(size: Int, text: Str) -> Int { text.char_count() * size * 64 / 100 }

expect hex(colors.rgb(0, 10, 255)) == "#000aff"
expect ink_on(colors.rgb(255, 255, 0)) == ink and ink_on(colors.rgb(0, 0, 128)) == "#ffffff"
