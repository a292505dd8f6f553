import ./examples { e_acute, invisible_characters, letter }
import ./languages { Language }

fn pieces(text: Str, speller: Speller = Speller.empty()) -> List<Text> {
  Sample.of(text, speller).letters().map(piece => piece.written.text())
}

expect pieces("ae\u{323}\u{302} b") == ["a", "e\u{323}\u{302}", " ", "b"]
expect pieces("\u{301}\u{302}a") == ["\u{301}\u{302}", "a"]

expect pieces("a\u{ad}b\u{200b}\u{ad}\u{301}\u{ad}") == ["a", "b\u{301}"]

// U+2061 is a format character that isn't listed as invisible.
expect pieces("a\u{2061}b\u{2061}\u{2061}\u{301}\u{2061}")
  == ["a", "\u{2061}", "b\u{2061}\u{2061}\u{301}", "\u{2061}"]

expect pieces("a\tb\r\n\nc") == ["a", " ", "b", "c"]

test "these stay whole: Myanmar's ka with aa, Devanagari's ksha, a flag and a syllable in jamo" {
  text = each("\u{1000}\u{102c}", "\u{915}\u{94d}\u{937}", "\u{1f1e8}\u{1f1ff}", "\u{1112}\u{1161}")
  expect pieces("{text}a") == [text, "a"]
}

test "a language's own letters stay whole, unless that would part a mark from its base" {
  czech = Language { name: "Czech", letters: ["c", "h", "ch"] }.speller()
  expect pieces("cchh", czech) == ["c", "ch", "h"]
  expect pieces("ch\u{30c}", czech) == ["c", "h\u{30c}"]
}

test "only a sample's language gives it equivalents" {
  french = Language { name: "French", letters: ["a"], equivalents: [["e\u{301}", "\u{e9}"]] }
  expect Sample.of("\u{e9}", french.speller()).letters() == [e_acute()]
  expect Sample.of("\u{e9}", Speller.empty()).letters() == [letter("\u{e9}")]
}

test "any text that's accepted has a letter" (text: SampleText) {
  expect not pieces(text).is_empty()
}

test "a byte order mark isn't text" { expect SampleText.of("\u{feff}") is none }

test "invisible characters alone aren't text, with or without blanks" {
  for unseen in invisible_characters {
    expect SampleText.of("{unseen}") is none and SampleText.of(" {unseen}\n{unseen}") is none
    expect SampleText.of("{unseen}a") is not none
  }
}

expect SampleText.of(each("", "\n", "a\u{0}")) is none
expect SampleText.of("a\rb") is not none

const line_breaks: List<Text> = [
  "\n",
  "\u{b}",
  "\u{c}",
  "\r",
  "\r\n",
  "\u{85}",
  "\u{2028}",
  "\u{2029}",
]

const other_parts: List<Text> = ["a", "c", "h", "\u{301}", " ", "\t", "\u{feff}", "\u{7}"]

type Pick = Size where it < 8
type Part = line_break(Pick) | other(Pick)

// Checks and recommendations see nothing of a sample but this.
fn read_sample(text: Str) -> Sample? {
  czech = Language { name: "Czech", letters: ["c", "h", "ch"] }.speller()
  Sample.of(try SampleText.of(text), czech)
}

test "the kind of line break never changes how a sample is read" (parts: List<Part>) {
  var pasted = "", plain = ""
  for part in parts {
    match part {
      :line_break(pick) => {
        ends_cr_lf = pasted.ends_with("\r") and line_breaks[pick] == "\n"
        pasted.add(line_breaks[pick])
        if not ends_cr_lf { plain.add("\n") }
      }
      :other(pick) => {
        pasted.add(other_parts[pick])
        plain.add(other_parts[pick])
      }
    }
  }

  expect read_sample(pasted) == read_sample(plain)
}

test "the only control characters that a sample may have are tabs and line breaks" {
  for code in List.filled_by(0xa0, at => at).filter(at => at < 0x20 or at >= 0x7f) {
    control = "{Char(u8(code))}"
    expect (read_sample("a{control}b") is not none) == (control == "\t" or line_breaks.has(control))
  }
}

// Each may make one letter with its neighbor, or one line break.
const joining: List<Char> = ['c', 'h', 'e', '\u{301}', '\u{200d}', '\u{1f1e8}', '\r', '\n']

type Unseen = Size where it < 16

test "invisible characters never change a sample's letters or their equivalents" (
  picks: List<(List<Unseen>, Pick)>,
) {
  speller = Language {
    name: "X",
    letters: ["ch", "c\u{200c}"],
    equivalents: [["e\u{301}", "\u{e9}"], ["e\u{ad}", "x"]],
  }.speller()

  bare = Text.from_chars(picks.map(((_, pick)) => joining[pick]))
  pasted = Text.from_chars(
    picks.flat_map(((unseen, pick)) => unseen.map(at => invisible_characters[at]) + [joining[pick]])
  )
  expect Sample.of(pasted, speller).letters() == Sample.of(bare, speller).letters()
}
