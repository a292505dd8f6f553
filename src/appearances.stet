// The order of first appearance, in which characters and letters are reported.

// Each of `items` is in `text`, once, and they're in the order in which they first appear there.
pub spec fn follows<T: Exact + Equal>(items: [T], text: [T]) -> Bool {
  every j in 0..items.size {
    text.has(items[j])
      and every i in 0..j { (text.find(items[i]) else 0) < (text.find(items[j]) else 0) }
  }
}

pub fn first_appearances<T: Key + Copy>(text: [T], chosen: Set<T>) -> List<T> {
  claim follows(result, text)
  claim every item in result { chosen.has(item) }
  claim every item in text {
    if chosen.has(item) { result.has(item) }
  }

  var found = List<T>(), seen = Set<T>()
  for at, item in text {
    invariant follows(found, text)
    invariant every done in found { chosen.has(done) and seen.has(done) and text[..at].has(done) }
    invariant every done in seen { found.has(done) }
    invariant every done in text[..at] {
      if chosen.has(done) { found.has(done) }
    }

    if chosen.has(item) and seen.add(item) { found.push(item) }
  }

  found
}

pub spec fn without_repeats<T: Exact + Equal>(text: [T]) -> [T] {
  claim every item in result { text.has(item) }
  claim every item in text { result.has(item) }

  last = text.last() else return []
  before = text[..text.size - 1]
  if before.has(last) { without_repeats(before) } else { without_repeats(before) + [last] }
}

pub proof fn first_stay_first<T: Exact + Equal>(front: [T], back: [T]) {
  claim without_repeats(front).size <= without_repeats(front + back).size
  claim without_repeats(front + back)[..without_repeats(front).size] == without_repeats(front)
  decreases back.size

  if not back.is_empty() { first_stay_first(front, back[..back.size - 1]) }
}

pub fn distinct<T: Key + Copy>(text: [T]) -> List<T> {
  claim result == without_repeats(text)
  claim follows(result, text)

  var seen = Set<T>()
  for at, item in text {
    invariant seen.keys() == without_repeats(text[..at])
    invariant follows(seen.keys(), text)

    seen.add(item)
  }

  seen.into_list()
}

// The two have the same items, which first appear in the same order.
pub spec fn have_same_order<T: Exact + Equal>(a: [T], b: [T]) -> Bool {
  (every item in b { a.has(item) }) and every x in a {
    b.has(x) and every y in a {
      ((a.find(x) else 0) < (a.find(y) else 0)) == ((b.find(x) else 0) < (b.find(y) else 0))
    }
  }
}

pub proof fn follows_either<T: Exact + Equal>(items: [T], a: [T], b: [T]) {
  require have_same_order(a, b), follows(items, a)
  claim follows(items, b)
}

proof fn find_in_join<T: Exact + Equal>(front: [T], back: [T]) {
  claim every item in front + back {
    ((front + back).find(item) else 0)
      == if front.has(item) {
        front.find(item) else 0
      } else {
        front.size + (back.find(item) else 0)
      }
  }
}

pub proof fn join_keeps_order<T: Exact + Equal>(a: [T], b: [T], c: [T], d: [T]) {
  require have_same_order(a, b), have_same_order(c, d)
  claim have_same_order(a + c, b + d)

  find_in_join(a, c)
  find_in_join(b, d)
}
