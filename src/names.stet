// The names of families, styles and languages, as they appear in paths and requests.

// It's kept in lower case, so "pt-BR" and "pt-br" name the same language.
pub type Name { key: Text }

pub Name is Equal, Ordered

pub Name is Shown {
  fn text(self) -> Text { @key }
}

pub Name is FromText {
  misfit = "must be 1 to 64 ASCII letters, digits or hyphens"

  fn read(text: Str) -> Name? {
    fits = 1 <= text.size <= 64 and text.bytes.all(b => b.is_letter() or b.is_digit() or b == '-')
    if fits { Name { key: text.lower_ascii() } } else { none }
  }
}

expect Name.read("pt-BR") == Name.read("pt-br") and Name.read("pt-br") is not none
expect Name.read(each("", "a b", "é", "a/b")) is none
