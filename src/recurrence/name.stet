// Names of sites and tasks. They are typed by hand in separate files, and a closure mustn't be
// missed over a capital letter.
import unicode

// Compare names by `key`, which ignores case, spaces at either end and how an accent was typed.
pub type Name { spelling: Text, pub readonly key: Text }

// Returns none for a blank name.
pub fn Name.of(text: Str) -> Name? {
  key = unicode.name_key(text)
  if key.is_empty() { return none }
  Name { spelling: unicode.trim(text), key }
}

pub Name is Shown {
  fn text(self) -> Text { @spelling }
}

pub Name is FromText {
  misfit = "can't be blank"

  fn read(text: Str) -> Name? { Name.of(text) }
}
