// Names of sites and tasks. They are typed or pasted into separate files, and a closure mustn't be
// missed over a capital letter or a character that nobody can see.
import unicode

// Compare names by `key`, which ignores case, invisible characters, the kind and number of spaces,
// and how an accent, a quote or a dash was typed.
pub type Name { spelling: Text, pub readonly key: Text }

// Returns none for a blank name.
pub fn Name.of(text: Str) -> Name? {
  var visible = ""
  for c in text.chars {
    if not is_invisible(c) { visible.push_char(c) }
  }

  // The marks come last, since `name_key` turns a few other characters into them.
  key = with_plain_marks(unicode.name_key(unicode.words(visible).join(" ")))
  if key.is_empty() { return none }
  Name { spelling: unicode.trim(text), key }
}

// A tab or a line break isn't invisible, since it separates words.
fn is_invisible(c: Char) -> Bool {
  unicode.is_default_ignorable(c) or (unicode.category(c) is :control and not c.is_space())
}

// A run of dashes becomes one, since people type two hyphens for a long dash.
fn with_plain_marks(text: Str) -> Text {
  var plain = ""
  for c in text.chars {
    form = plain_form(c)
    if not (form == '-' and plain.ends_with("-")) { plain.push_char(form) }
  }

  plain
}

// Undoes what phones, word processors and other keyboards do to the quotes and the hyphen.
fn plain_form(c: Char) -> Char {
  match c {
    // Curly, low and angled quotes, and primes.
    '\u{2018}'..='\u{201b}' | '\u{2039}' | '\u{203a}' | '\u{2032}' => '\''
    '\u{201c}'..='\u{201f}' | '\u{ab}' | '\u{bb}' | '\u{2033}' => '"'

    // The letter that looks like an apostrophe, and accents that were typed alone.
    '\u{2bc}' | '\u{b4}' | '`' => '\''

    // The swung dash and the minus signs are dashes too, but are in other categories.
    '\u{2053}' | '\u{207b}' | '\u{208b}' | '\u{2212}' => '-'
    else => if unicode.category(c) is :dash_punctuation { '-' } else { c }
  }
}

pub Name is Shown {
  fn text(self) -> Text { @spelling }
}

pub Name is FromText {
  misfit = "can't be blank"

  fn read(text: Str) -> Name? { Name.of(text) }
}
