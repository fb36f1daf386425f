// Makes words smaller where they wouldn't fit. The viewer chooses the font, so this goes by one of
// the widest, DejaVu Sans.
import unicode

// At most how wide a character is, as a percentage of the font's size.
fn width_of(c: Char) -> Int {
  match c {
    ' ' | ',' | '.' | ':' | '-' | '\'' | 'f' | 'i' | 'j' | 'l' | 'r' | 't' | 'I' => 42
    'm' | 'w' | 'M' | 'W' => 100
    'a'..='z' | '0'..='9' => 64
    'A'..='Z' => 80
    else => if unicode.char_width(c) == 0 { 0 } else { 125 }
  }
}

// At most how wide the words are, as a multiple of the font's size.
fn measure(words: Str, is_bold: Bool) -> F64 {
  // Accents are split from their letters, and take no room.
  percent = unicode.nfd(words).char_list().sum(width_of)
  F64(percent) / 100.0 * if is_bold { 1.2 } else { 1.0 }
}

// The pixels that the words need at this font size.
pub fn room_for(words: Str, size: Int, is_bold: Bool = false) -> Int {
  (measure(words, is_bold) * F64(size)).ceil().to_int() else panic("words have a finite width")
}

// The font size for words that have `room` pixels, which is `size` if they're sure to fit.
pub fn size_to_fit(words: Str, size: F64, room: Int, is_bold: Bool = false) -> F64 {
  width = measure(words, is_bold)
  if width * size <= F64(room) { size } else { (100.0 * F64(room) / width).floor() / 100.0 }
}
