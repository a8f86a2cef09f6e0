import ./examples { name_of }

test "case, outer spaces and the encoding of accents don't tell names apart" {
  expect name_of(" PRE\u{301} Vert\u{a0}").key == name_of("pr\u{e9} vert").key
  expect name_of("North Meadow").key != name_of("South Meadow").key
}

test "a name prints as it was spelled" { expect "{name_of(" North Meadow ")}" == "North Meadow" }

test "a blank name is refused" { expect Name.of(each("", " \t", "\u{a0}")) is none }

// The characters that Unicode gives a property.
fn chars_with(property: Str) -> List<Char> {
  ranges = unicode.property_ranges(property) else panic("a test has a bad property")
  var chars = List<Char>()
  for range in ranges.chunks(2) {
    for code in range[0]..=range[1] {
      chars.push(Char.of(u32(code)) else panic("these properties have no surrogates"))
    }
  }

  chars
}

const spaces = chars_with("White_Space")
const dashes = chars_with("Dash")

const invisibles =
  chars_with("Default_Ignorable_Code_Point") + chars_with("Control").filter(c => not spaces.has(c))

test "no invisible character tells names apart, or makes a name" {
  for c in invisibles {
    expect name_of("{c} Pre{c}\u{301} {c} Ve{c}rt {c}").key == name_of("Pr\u{e9} Vert").key
    expect Name.of("{c} {c}") is none
  }
}

// What a reader sees in a name.
table Symbol | plain: Str {
  letter     | "e"
  accented   | "\u{e9}"
  digit      | "1"
  stop       | "."
  gap        | " "
  apostrophe | "'"
  quote      | "\""
  dash       | "-"
}

fn Symbol.ways_to_type(self) -> List<Text> {
  match self {
    :letter => ["e", "E"]
    :accented => ["\u{e9}", "\u{c9}", "e\u{301}", "E\u{301}"]
    :digit | :stop => [@plain]
    :gap => spaces.map(c => "{c}")
    :apostrophe => ["'", "‘", "’", "‚", "‛", "ʼ", "´", "`", "′", "‹", "›"]
    :quote => ["\"", "“", "”", "„", "\u{201f}", "\u{2033}", "«", "»"]
    :dash => dashes.map(c => "{c}")
  }
}

data Stroke { symbol: Symbol, way: u8, invisible: u16? }

// Names that read alike then have one key, and names that don't have different ones.
test "a name's key is what a reader sees, however it was typed" (strokes: List<Stroke>) {
  var typed = "", seen = ""
  for stroke in strokes {
    ways = stroke.symbol.ways_to_type()
    typed += ways[Int(stroke.way) % ways.size]
    if stroke.invisible is some(pick) { typed.push_char(invisibles[Int(pick) % invisibles.size]) }
    if not (stroke.symbol is :dash and seen.ends_with("-")) { seen += stroke.symbol.plain }
  }

  if seen.is_blank() {
    expect Name.of(typed) is none
  } else {
    expect name_of(typed).key == seen.words().list().join(" ")
  }
}

test "every way of typing a symbol is the same" {
  symbol = each(Symbol.all)
  for way in symbol.ways_to_type() { expect name_of("a{way}b").key == "a{symbol.plain}b" }
}

test "a run of dashes of any kinds is one dash" {
  for first in dashes {
    for second in dashes {
      expect name_of("a{first}{second}\u{200b}{first}b").key == "a-b"
    }
  }
}

// Unicode counts a Greek oxia as an acute accent, for example, so it has to be an apostrophe too.
test "characters that Unicode counts as the same never tell names apart" {
  for code in 0..=0xffff {
    c = Char.of(u32(code)) else continue
    expect name_of("a{c}b").key == name_of(unicode.name_key("a{c}b")).key
  }
}

test "a missing or different quote, a space beside a dash or a dotless i makes another name" {
  (one, other) = each(
    ("St John's", "St Johns"),
    ("“Au”", "‘Au’"),
    ("“Au”", "''Au''"),
    ("Fen-East", "Fen - East"),
    ("Fen--East", "Fen- -East"),
    ("IŞIK", "Işık"),
  )

  expect name_of(one).key != name_of(other).key
}
