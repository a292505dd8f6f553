import ./examples { invisible_characters }

test "just the listed characters are invisible" {
  everything = List.filled_by(0x110000, code => u32(code)).filter_map(code => Char.of(code))
  expect everything.filter(character => is_invisible(character)) == invisible_characters
}
