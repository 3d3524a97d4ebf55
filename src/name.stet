// The names of countries, regions, networks and deals.
import unicode

// `key` is what two names are compared by, so that "France" and "france" can't both exist.
pub type Name { pub readonly text: Text, pub readonly key: Text }

pub table NameError | message: Str {
  blank             | "A name can't be blank."
  unprintable       | "A name can't hold control characters."
  taken             | "That name is already in use."
}

pub fn Name.new(typed: Str) -> Name {
  text = unicode.trim(typed)
  if text.is_empty() { fail NameError.blank }
  if text.chars.any(char => char.is_unsafe_to_print()) { fail NameError.unprintable }
  Name { text, key: unicode.name_key(text) }
}

pub fn Name.matches(self, other: Name) -> Bool { @key == other.key }

expect Name(" France ").text == "France"
expect Name("CÔTE").matches(Name("côte"))
expect not Name("Côte").matches(Name("Cote"))
expect Name(" ") fails NameError.blank
expect Name("a\x1bb") fails NameError.unprintable
