import ./examples { name_of }

test "case, outer spaces and the encoding of accents don't tell names apart" {
  expect name_of(" PRE\u{301} Vert\u{a0}").key == name_of("pr\u{e9} vert").key
  expect name_of("North Meadow").key != name_of("South Meadow").key
}

test "a name prints as it was spelled" { expect "{name_of(" North Meadow ")}" == "North Meadow" }

test "a blank name is refused" { expect Name.of(each("", " \t", "\u{a0}")) is none }

// The characters that Unicode gives a property.
fn chars_with(property: Str) -> List<Char> {
  ranges = unicode.property_ranges(property) else panic("a test has a bad property")
  var chars = List<Char>()
  for range in ranges.chunks(2) {
    for code in range[0]..=range[1] {
      chars.push(Char.of(u32(code)) else panic("these properties have no surrogates"))
    }
  }

  chars
}

const spaces = chars_with("White_Space")
const dashes = chars_with("Dash_Punctuation") + ['\u{2212}']

const invisibles =
  chars_with("Default_Ignorable_Code_Point") + chars_with("Control").filter(c => not spaces.has(c))

test "no invisible character tells names apart, or makes a name" {
  for c in invisibles {
    expect name_of("{c} Pre{c}\u{301} {c} Ve{c}rt {c}").key == name_of("Pr\u{e9} Vert").key
    expect Name.of("{c} {c}") is none
  }
}

// What a reader sees in a name.
table Symbol | plain: Str {
  letter     | "e"
  accented   | "\u{e9}"
  digit      | "1"
  stop       | "."
  gap        | " "
  apostrophe | "'"
  quote      | "\""
  dash       | "-"
}

fn Symbol.ways_to_type(self) -> List<Text> {
  match self {
    :letter => ["e", "E"]
    :accented => ["\u{e9}", "\u{c9}", "e\u{301}", "E\u{301}"]
    :digit | :stop => [@plain]
    :gap => spaces.map(c => "{c}")
    :apostrophe => ["'", "\u{2018}", "\u{2019}", "\u{2bc}"]
    :quote => ["\"", "\u{201c}", "\u{201d}"]
    :dash => dashes.map(c => "{c}")
  }
}

data Stroke { symbol: Symbol, way: u8, invisible: u16? }

// Names that read alike then have one key, and names that don't have different ones.
test "a name's key is what a reader sees, however it was typed" (strokes: List<Stroke>) {
  var typed = "", seen = ""
  for stroke in strokes {
    ways = stroke.symbol.ways_to_type()
    typed += ways[Int(stroke.way) % ways.size]
    if stroke.invisible is some(pick) { typed.push_char(invisibles[Int(pick) % invisibles.size]) }
    seen += stroke.symbol.plain
  }

  if seen.is_blank() {
    expect Name.of(typed) is none
  } else {
    expect name_of(typed).key == seen.words().list().join(" ")
  }
}
