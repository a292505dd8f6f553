import ./examples { family, font, invisible_characters, name }
import ./languages { Speller }

fn two_families() -> Fallback {
  Fallback {
    families: [family("alder", [font("ab")]), family("birch", [font("ac\u{301}", ["a\u{301}"])])],
  }
}

fn run(called: Str, text: Str) -> Run { Run { family: name(called), text } }

test "in a word that no family has all of, a marked letter leaves its run along with its mark" {
  setting = set(two_families(), none, Sample.of("baa\u{301}cb\n\nb\u{301}", Speller.empty()))
  expect setting.lines == [
    [run("alder", "ba"), run("birch", "a\u{301}c"), run("alder", "b")],
    [],
    [Run { family: none, text: "b\u{301}" }],
  ]
  expect not setting.is_covered and setting.respellings.is_empty()
}

test "a respelling is named once, for just the style that needs it" {
  french = Language { name: "French", letters: ["a"], equivalents: [["\u{e9}", "e\u{301}"]] }
  list = Fallback { families: [family("alder", [font("\u{e9}"), font("e\u{301}", ["e\u{301}"])])] }
  setting = set(list, none, Sample.of("\u{e9}\u{e9}", french.speller()))
  expect setting.lines == [[run("alder", "\u{e9}\u{e9}")]]
  expect setting.respellings == [
    Respelling {
      family: name("alder"),
      style: name("bold"),
      written: ["U+00E9"],
      drawn_as: ["U+0065", "U+0301"],
    },
  ]
}

fn lines_of(list: Fallback, text: Str) -> List<List<Run>> {
  set(list, none, Sample.of(text, Speller.empty())).lines
}

test "a word is of letters that begin with a letter or a mark, as written, and ends with its line" {
  list = Fallback {
    families: [
      family("alder", [font("a1'\u{301}")]),
      family("birch", [font("ab1'\u{301}", ["1\u{301}"])]),
    ],
  }

  for outside in ["1", "'"] {
    expect lines_of(list, "a{outside}ab{outside}")
      == [[run("alder", "a{outside}"), run("birch", "ab"), run("alder", outside)]]
  }

  expect lines_of(list, "\u{301}b") == [[run("birch", "\u{301}b")]]
  expect lines_of(list, "a1\u{301}") == [[run("alder", "a"), run("birch", "1\u{301}")]]
  expect lines_of(list, "a\nb") == [[run("alder", "a")], [run("birch", "b")]]
}

// Each has one more letter than the last, and none has z.
fn nested_families() -> Fallback {
  Fallback {
    families: [
      family("alder", [font("a ")]),
      family("birch", [font("ab")]),
      family("cedar", [font("abc")]),
    ],
  }
}

test "words go together only where nothing visible stands between them" {
  for unseen in invisible_characters {
    expect lines_of(nested_families(), "a{unseen}ab{unseen}{unseen}c{unseen}")
      == [[run("cedar", "a{unseen}ab{unseen}{unseen}c{unseen}")]]
    expect lines_of(nested_families(), "a{unseen} {unseen}ab")
      == [[run("alder", "a{unseen} {unseen}"), run("birch", "ab")]]
  }
}

test "each word of a chain stays whole, though no family draws all of the chain" {
  for unseen in invisible_characters {
    expect lines_of(nested_families(), "ab{unseen}az")
      == [[run("birch", "ab{unseen}"), run("alder", "a"), Run { family: none, text: "z" }]]
  }
}

test "a non-joiner doesn't end a word, nor does an invisible character inside a letter" {
  undrawn = Run { family: none, text: "z" }
  expect lines_of(nested_families(), "a\u{200c}b\u{ad}z")
    == [[run("birch", "a\u{200c}b\u{ad}"), undrawn]]
  expect lines_of(nested_families(), "a\u{200c}\u{ad}b\u{ad}z")
    == [[run("alder", "a\u{200c}\u{ad}"), run("birch", "b\u{ad}"), undrawn]]
  expect lines_of(two_families(), "a\u{ad}\u{301}a\u{ad}z")
    == [[run("birch", "a\u{ad}\u{301}a\u{ad}"), undrawn]]
}

test "an invisible character stays with the one before it, even inside a letter" {
  expect lines_of(two_families(), "\u{200f}a\u{ad}\u{301}\u{2069}z\u{200c}b") == [
    [
      run("birch", "\u{200f}a\u{ad}\u{301}\u{2069}"),
      Run { family: none, text: "z\u{200c}" },
      run("alder", "b"),
    ],
  ]
  expect lines_of(two_families(), "\u{200f}z") == [[Run { family: none, text: "\u{200f}z" }]]
}

test "a line of invisible characters is in the first family tried, if there is one" {
  sample = Sample.of("z\r\u{200f}\u{ad}\n", Speller.empty())
  expect set(two_families(), none, sample).lines[1] == [run("alder", "\u{200f}\u{ad}")]
  expect set(two_families(), 1, sample).lines[1] == [run("birch", "\u{200f}\u{ad}")]
  expect set(Fallback { families: [] }, none, sample).lines[1]
    == [Run { family: none, text: "\u{200f}\u{ad}" }]
}

test "only a byte order mark that opens the sample is dropped" {
  expect lines_of(two_families(), "\u{feff}\u{feff}a\n\u{feff}b")
    == [[run("alder", "\u{feff}a")], [run("alder", "\u{feff}b")]]
  expect lines_of(two_families(), "\u{200f}\u{feff}a") == [[run("alder", "\u{200f}\u{feff}a")]]
}

type Pick = Size where it < 7

test "runs join up to the text, and none begins with a mark" (picks: List<Pick>) {
  text = "a" + Text.from_chars(
    picks.map(pick => ['a', 'b', 'c', 'z', '\u{301}', '\u{ad}', '\u{200c}'][pick])
  )
  runs = set(two_families(), none, Sample.of(text, Speller.empty())).lines[0]
  expect runs.map(each_run => each_run.text).join("") == text
  expect not runs.any(each_run => each_run.text.starts_with("\u{301}"))
}
