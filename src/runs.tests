import ./examples { family, font, name }
import ./languages { Language, Speller }

fn two_families() -> Fallback {
  Fallback {
    families: [family("alder", [font("ab")]), family("birch", [font("ac\u{301}", ["a\u{301}"])])],
  }
}

fn run(called: Str, text: Str) -> Run { Run { family: name(called), text } }

test "a marked letter leaves its run along with its mark" {
  setting = set(two_families(), Sample.of("baa\u{301}cb\n\nb\u{301}", Speller.empty()))
  expect setting.lines == [
    [run("alder", "ba"), run("birch", "a\u{301}c"), run("alder", "b")],
    [],
    [Run { family: none, text: "b\u{301}" }],
  ]
  expect not setting.is_covered and setting.respellings.is_empty()
}

test "a respelling is named once, for just the style that needs it" {
  french = Language { name: "French", letters: ["a"], equivalents: [["\u{e9}", "e\u{301}"]] }
  list = Fallback { families: [family("alder", [font("\u{e9}"), font("e\u{301}", ["e\u{301}"])])] }
  setting = set(list, Sample.of("\u{e9}\u{e9}", french.speller()))
  expect setting.lines == [[run("alder", "\u{e9}\u{e9}")]]
  expect setting.respellings
    == [Respelling { style: name("bold"), written: ["U+00E9"], drawn_as: ["U+0065", "U+0301"] }]
}

type Pick = Size where it < 5

test "runs join up to the text, and none begins with a mark" (picks: List<Pick>) {
  text = "a" + Text.from_chars(picks.map(pick => ['a', 'b', 'c', 'z', '\u{301}'][pick]))
  runs = set(two_families(), Sample.of(text, Speller.empty())).lines[0]
  expect runs.map(each_run => each_run.text).join("") == text
  expect not runs.any(each_run => each_run.text.starts_with("\u{301}"))
}
