// The picture's style sheet, and the room that text takes in it. No font is at hand to measure text
// with, so its width is worked out from its size.
import markup

pub const sheet: Html = embed "style.html"

// The classes of text that the picture makes room for. Each size is in pixels, and has to match
// style.html, which a test checks.
pub table Font | class: Str | size: Int {
  card_title   | "title"    | 13
  card_count   | "count"    | 20
  node_name    | "name"     | 12
  detail       | "detail"   | 10
  share        | "share"    | 13
}

// A monospaced character is just under this percentage of its font's size in width. A count isn't
// monospaced, but its digits are no wider.
const character_width_percent = 61

pub fn Font.width(self, text: Str) -> Int {
  (text.char_count() * @size * character_width_percent).ceil_div(100)
}

// A note, as in the legend, is prose in a proportional font of 14 pixels. Its letters average a
// little under this in a browser, which is much less than `Font.width` would allow them.
const note_character_width = 7

pub fn note_width(text: Str) -> Int { text.char_count() * note_character_width }
