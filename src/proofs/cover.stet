// Why the search in cover.stet misses no shorter list.
part of cover

// No list of up to `room` families that has `member` covers the open letters.
spec fn is_ruled_out(drawn: [BitSet], open: BitSet, room: Int, member: Size) -> Bool {
  every rival: List<Size> {
    if rival.size <= room and rival.has(member) { not covers(drawn, rival, open) }
  }
}

// The rest of such a list would have to cover the dead end.
proof fn rule_out(drawn: [BitSet], open: BitSet, room: Int, member: Size, dead_end: BitSet) {
  require needs_more_than(drawn, dead_end, room - 1)
  require every letter: Int {
    if dead_end.has(letter) { open.has(letter) and not draws(drawn, member, letter) }
  }

  claim is_ruled_out(drawn, open, room, member)

  prove every rival: List<Size> {
    if rival.size <= room and rival.has(member) { not covers(drawn, rival, open) }
  } by {
    spec at = rival.find(member) else 0
    spec rest: List<Size> = rival.without(at)
    prove not covers(drawn, rest, dead_end)
    prove every family in rival { family == member or rest.has(family) }
  }
}

// Any list that covers the open letters has a family that draws this one.
proof fn exhaust(drawn: [BitSet], open: BitSet, room: Int, letter: Int) {
  require open.has(letter)
  require every family: Size {
    if draws(drawn, family, letter) { is_ruled_out(drawn, open, room, family) }
  }

  claim needs_more_than(drawn, open, room)
}
