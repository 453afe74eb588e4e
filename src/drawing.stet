// What the parts of the picture share. Lengths are in pixels.
import markup
import unicode

pub const ink = "#1c2530"
pub const muted = "#5b6673"
pub const paper = "#ffffff"

// A part of the picture, drawn with its top left corner at 0, 0.
pub data Block { markup: Html, width: Int, height: Int }

// An SVG file can't measure its text, so this is a generous guess for a bold font like Helvetica.
pub fn text_width(text: Str, font_size: Int) -> Int {
  (text.char_list().sum(c => percent_of_font_size(c)) * font_size).ceil_div(100)
}

fn percent_of_font_size(c: Char) -> Int {
  match c {
    ' ' | 'i' | 'j' | 'l' | 'I' | '.' | ',' | '/' => 28
    'f' | 'r' | 't' | '-' | '(' | ')' | ':' => 39
    'm' | 'w' | 'M' | 'W' | '@' | '%' => 100
    'Æ' | 'Œ' | 'œ' | 'Ŵ' | 'Ύ' | 'Љ' | 'љ' | 'Њ' | 'Ш' | 'Щ' | 'Ы' | 'Ю' => 110
    '—' | '―' | '…' | '‰' | '™' | '←' | '→' | '↔' => 100
    'G' | 'O' | 'Q' => 78
    'A'..='Z' | '&' => 76
    '0'..='9' | 'a' | 'c' | 'e' | 's' | '–' => 56
    ' '..='~' => 61
    else => if unicode.char_width(c) == 2 { 125 } else { 90 }
  }
}

pub fn widest(texts: [Text], font_size: Int) -> Int {
  texts.map(text => text_width(text, font_size)).max() else 0
}

expect text_width("BM25", 100) == 76 + 100 + 56 + 56
expect widest(["il", "検索"], 10) == 25
