// SVG doesn't wrap text, so a name is broken into the two lines that fit on its card.

// Widths are rough, and are in tenths of a small Latin letter.
const line_width = 196

pub fn name_lines(name: Str) -> List<Text> {
  var lines = List<Text>()
  for word in name.words() {
    if lines.last() is some(last) and (lines.size == 2 or fits("{last} {word}")) {
      lines[lines.size - 1].add(" {word}")
    } else {
      lines.push(word)
    }
  }

  lines.map(shortened)
}

fn fits(line: Str) -> Bool {
  var tenths = 0
  for letter in line.chars { tenths += width_in_tenths(letter) }
  tenths <= line_width
}

fn width_in_tenths(letter: Char) -> Int {
  match letter {
    'A'..='Z' => 13
    '\u{2e80}'..='\u{10ffff}' => 20
    else => 10
  }
}

fn shortened(line: Str) -> Text {
  if fits(line) { return line }
  var start = ""
  for letter in line.chars {
    if not fits("{start}{letter}…") { break }
    start.push_char(letter)
  }

  "{start.trim()}…"
}

expect name_lines("Northlight Holdings") == ["Northlight Holdings"]

expect name_lines("Far North Shipping and Trading Company Ltd")
  == ["Far North Shipping", "and Trading Compan…"]

expect name_lines("北海道国際総合物流株式会社") == ["北海道国際総合物流…"]
