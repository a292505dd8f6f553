// Languages share most of their letters. With a number for each different one, it's enough to test
// it once for all of them.
import bitset { BitSet }
import ./appearances { distinct }
import ./jobs { Alphabet }
import ./letters { Letter }

// For each alphabet, `numbers` has the position in `letters` of each of its own.
pub data Numbering { letters: List<Letter>, numbers: List<List<Size>> }

pub spec fn Numbering.point_to(self, numbers: [Size], wanted: [Letter]) -> Bool {
  numbers.size == wanted.size
    and every at, number in numbers { number < @letters.size and @letters[number] == wanted[at] }
}

pub spec fn Numbering.is_of(self, alphabets: [Alphabet]) -> Bool {
  @numbers.size == alphabets.size
    and every at, alphabet in alphabets { @point_to(@numbers[at], alphabet.letters) }
}

pub fn Numbering.of(alphabets: [Alphabet]) -> Numbering {
  claim result.is_of(alphabets)

  Numbering.among(distinct(alphabets.flat_map(alphabet => alphabet.letters)), alphabets)
}

// `letters` has those of the alphabets, and may have others too.
pub fn Numbering.among(take letters: List<Letter>, alphabets: [Alphabet]) -> Numbering {
  proved require every alphabet in alphabets {
    every letter in alphabet.letters { letters.has(letter) }
  }

  claim result.is_of(alphabets) and result.letters == old letters

  var positions = Map<Letter, Size>()
  for at, letter in letters {
    invariant every key, number in positions { number < letters.size and letters[number] == key }

    positions[letter] = at
  }

  numbers = alphabets.map(alphabet => alphabet.letters.map(letter => positions[letter]))
  Numbering { letters, numbers }
}

pub spec fn Numbering.gathers(self, found: [read Letter], positions: [Size]) -> Bool {
  (every letter in found {
    any at in positions {
      any number in @numbers[at] { @letters[number] == letter }
    }
  })
    and every at in positions {
      every number in @numbers[at] { found.has(@letters[number]) }
    }
}

// Each different letter of the alphabets at these positions.
pub fn Numbering.letters_of(self, positions: [Size]) -> List<read Letter> {
  from self
  proved require every at in positions {
    at < @numbers.size and every number in @numbers[at] { number < @letters.size }
  }

  claim @gathers(result, positions)

  var found = List<read Letter>(), seen = BitSet.new()
  for number in positions.flat_map(at => @numbers[at]) {
    invariant every other, letter in @letters {
      if seen.has(other) { found.has(letter) }
    }

    if seen.add(number) { found.push(@letters[number]) }
  }

  found
}
