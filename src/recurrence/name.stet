// Names of sites and tasks. They are typed or pasted into separate files, and a closure mustn't be
// missed over a capital letter or a character that nobody can see.
import unicode

// Compare names by `key`, which ignores case, invisible characters, the kind and number of spaces,
// and how an accent, a quote or a dash was typed.
pub type Name { spelling: Text, pub readonly key: Text }

// Returns none for a blank name.
pub fn Name.of(text: Str) -> Name? {
  var visible = ""
  for c in text.chars {
    if not is_invisible(c) { visible.push_char(plain_form(c)) }
  }

  key = unicode.name_key(unicode.words(visible).join(" "))
  if key.is_empty() { return none }
  Name { spelling: unicode.trim(text), key }
}

// A tab or a line break isn't invisible, since it separates words.
fn is_invisible(c: Char) -> Bool {
  unicode.is_default_ignorable(c) or (unicode.category(c) is :control and not c.is_space())
}

// Undoes what phones and word processors do to the keyboard's quotes and hyphen.
fn plain_form(c: Char) -> Char {
  match c {
    '\u{2018}' | '\u{2019}' | '\u{2bc}' => '\''
    '\u{201c}' | '\u{201d}' => '"'
    '\u{2212}' => '-'  // This is the minus sign.
    else => if unicode.category(c) is :dash_punctuation { '-' } else { c }
  }
}

pub Name is Shown {
  fn text(self) -> Text { @spelling }
}

pub Name is FromText {
  misfit = "can't be blank"

  fn read(text: Str) -> Name? { Name.of(text) }
}
