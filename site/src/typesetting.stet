// Breaking an ad's words into lines that fit. Lengths are in hundredths of an inch of the page, so
// an ad is set the same way in every window and on paper.

pub type Face = serif | narrow

// This is about 7 points on the printed dummy.
pub const smallest_type = 47

// The depth of a line, as a percentage of its type size. artwork.css has it too.
const leading = 110

pub data Room { width: Int, depth: Int }
pub data Paragraph { lines: List<Text>, type_size: Int, face: Face }

pub fn Paragraph.depth(self) -> Int { (@lines.size * @type_size * leading).ceil_div(100) }

pub fn Paragraph.width(self) -> Int {
  widest = @lines.map(line => set_width(line, @face)).max() else 0
  (widest * @type_size).ceil_div(100)
}

pub fn Paragraph.fits(self, room: Room) -> Bool {
  @width() <= room.width and @depth() <= room.depth
}

// Sets all of the text as large as it will go, or returns none if even the smallest type won't do.
pub fn whole(text: Str, face: Face, largest_type: Int, room: Room) -> Paragraph? {
  for type_size in reverse smallest_type..=largest_type {
    set = Paragraph { lines: wrap(text, face, room.width * 100 / type_size), type_size, face }
    if set.fits(room) { return set }
  }

  none
}

// Sets as much of the text as there's room for in the smallest type, and ends it with "…".
pub fn shortened(text: Str, face: Face, room: Room) -> Paragraph {
  measure = room.width * 100 / smallest_type
  max_lines = room.depth * 100 / (smallest_type * leading)
  var lines = List<Text>(), rest = text.words().list().join(" ")
  for line in wrap(text, face, measure) {
    if lines.size + 1 >= max_lines or set_width(line, face) > measure { break }
    lines.push(line)
    rest = rest[line.size..].trim()
  }

  var last = ""
  for letter in rest.chars {
    if set_width("{last}{letter}…", face) > measure { break }
    last.push_char(letter)
  }

  Paragraph { lines: lines + ["{last.trim()}…"], type_size: smallest_type, face }
}

// Lines break only at a space or after a hyphen, so a word may be wider than the measure.
fn wrap(text: Str, face: Face, measure: Int) -> List<Text> {
  var lines = List<Text>(), line = ""
  for word in text.words() {
    for index, piece in word.replace("-", "- ").words().list() {
      longer = if index == 0 and not line.is_empty() { "{line} {piece}" } else { "{line}{piece}" }
      if line.is_empty() or set_width(longer, face) <= measure {
        line = longer
      } else {
        lines.push(replace(edit line, piece))
      }
    }
  }

  if not line.is_empty() { lines.push(line) }
  lines
}

// As a percentage of the type size.
fn set_width(line: Str, face: Face) -> Int {
  var total = 0
  for letter in line.chars {
    (serif, narrow) = widths(letter)
    total += if face == :serif { serif } else { narrow }
  }

  total
}

// The most that a letter takes, bold or italic, in Times and in Arial Narrow.
fn widths(letter: Char) -> (Int, Int) {
  match letter {
    ' ' | ',' | '.' => (25, 23)
    'i' | 'l' | '\'' | '/' | '\\' | '|' => (28, 23)
    'f' | 'j' | 't' | '!' | ':' | ';' | '(' | ')' | '-' | '`' | '‘' | '’' => (34, 28)
    'I' => (39, 23)
    's' => (39, 46)
    'r' | '[' | ']' | '{' | '}' => (45, 32)
    'c' | 'e' | 'z' => (45, 46)
    'a' | 'v' | 'x' | 'y' | 'J' | '0'..='9' | '#' | '$' | '¢' | '*' | '_' | '–' => (50, 46)
    'g' | 'o' | '?' => (50, 51)
    'b' | 'd' | 'h' | 'k' | 'n' | 'p' | 'q' | 'u' | 'ß'..='å' | '"' | '“' | '”' => (56, 51)
    'S' | 'ç'..='ÿ' | '~' => (56, 55)
    'E' | 'F' | 'L' | 'P' | 'T' | 'Z' | '^' => (67, 55)
    'A'..='D' | 'N' | 'R' | 'U' | 'V' | 'X' | 'Y' | 'À'..='Å' | '+' | '<'..='>' => (73, 60)
    'w' | 'G' | 'H' | 'K' | 'O' | 'Q' | 'Ç'..='Þ' => (78, 64)
    'm' | '&' | 'æ' | '¡'..='¿' | 'ά'..='ώ' | 'а'..='я' => (84, 73)
    'M' | 'W' | '@' | '%' | '…' | '—' | 'Æ' | 'Ā'..='ſ' => (100, 84)
    else => (130, 130)
  }
}
