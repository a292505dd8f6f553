// Why the search in cover.stet misses no shorter list.
part of cover

// No list of up to `room` families that has `member` covers the open demands.
spec fn is_ruled_out(met: [BitSet], open: BitSet, room: Int, member: Size) -> Bool {
  every rival: List<Size> {
    if rival.size <= room and rival.has(member) { not covers(met, rival, open) }
  }
}

// The rest of such a list would have to cover the dead end.
proof fn rule_out(met: [BitSet], open: BitSet, room: Int, member: Size, dead_end: BitSet) {
  require needs_more_than(met, dead_end, room - 1)
  require every demand: Int {
    if dead_end.has(demand) { open.has(demand) and not meets(met, member, demand) }
  }

  claim is_ruled_out(met, open, room, member)

  prove every rival: List<Size> {
    if rival.size <= room and rival.has(member) { not covers(met, rival, open) }
  } by {
    spec at = rival.find(member) else 0
    spec rest: List<Size> = rival.without(at)
    prove not covers(met, rest, dead_end)
    prove every family in rival { family == member or rest.has(family) }
  }
}

// Any list that covers the open demands has a family that meets this one.
proof fn exhaust(met: [BitSet], open: BitSet, room: Int, demand: Int) {
  require open.has(demand)
  require every family: Size {
    if meets(met, family, demand) { is_ruled_out(met, open, room, family) }
  }

  claim needs_more_than(met, open, room)
}
