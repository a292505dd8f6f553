// The marks that a font can attach to its characters. It may list them in thousands of groups, and
// a request may ask about thousands of pairs, so the groups are kept in a tree.
import json { Json }
import ./code_points { CharSet, is_among }
import ./letters { Attachment }

// Each of the marks can be attached to each of the bases, like a mark class in OpenType.
pub data AttachmentGroup is Json { bases: CharSet, marks: CharSet }

spec fn AttachmentGroup.lists(self, pair: Attachment) -> Bool {
  is_among(Int(pair.base), @bases.ranges) and is_among(Int(pair.mark), @marks.ranges)
}

// The base of one group and the mark of another aren't enough.
pub spec fn is_listed(pair: Attachment, groups: [AttachmentGroup]) -> Bool {
  any group in groups { group.lists(pair) }
}

fn AttachmentGroup.has(self, pair: Attachment) -> Bool {
  @marks.has(pair.mark) and @bases.has(pair.base)
}

// It has a few groups, or else two halves. `outline` has all of their bases and marks.
pub type Attachments {
  outline: AttachmentGroup,
  few: List<AttachmentGroup> = [],
  halves: List<Attachments> = [],
}
  claim every group in @few { includes(@outline, group) }
  claim every half in @halves { includes(@outline, half.outline) }

spec fn includes(outline: AttachmentGroup, group: AttachmentGroup) -> Bool {
  every pair: Attachment {
    if group.lists(pair) { outline.lists(pair) }
  }
}

pub spec fn Attachments.holds(self, pair: Attachment) -> Bool {
  // So one test of the outline rules out all of the groups.
  claim if result { @outline.lists(pair) }

  is_listed(pair, @few) or any half in @halves { half.holds(pair) }
}

pub fn Attachments.of(groups: [AttachmentGroup]) -> Attachments {
  claim every pair: Attachment { result.holds(pair) == is_listed(pair, groups) }

  // Groups that are alike go together, so that their outline is small.
  tree_of(groups.sorted_by(group => (lowest(group.bases), lowest(group.marks))))
}

fn lowest(set: CharSet) -> Int { set.ranges.first()?.first else 0 }

// allow(deep-input): each call has half as many groups.
fn tree_of(groups: [AttachmentGroup]) -> Attachments {
  claim every pair: Attachment { result.holds(pair) == is_listed(pair, groups) }
  decreases groups.size

  if groups.size <= 8 {
    return Attachments { outline: outline_of(groups), few: copy groups }
  }

  middle = groups.size / 2
  (front, back) = (tree_of(groups[..middle]), tree_of(groups[middle..]))
  Attachments { outline: outline_of([front.outline, back.outline]), halves: [front, back] }
}

fn outline_of(groups: [AttachmentGroup]) -> AttachmentGroup {
  claim every group in groups { includes(result, group) }

  AttachmentGroup {
    bases: CharSet.of(groups.flat_map(group => group.bases.ranges)),
    marks: CharSet.of(groups.flat_map(group => group.marks.ranges)),
  }
}

// allow(deep-input): each half has half as many groups.
pub fn Attachments.has(self, pair: Attachment) -> Bool {
  claim result == @holds(pair)

  @outline.has(pair) and (@few.any(group => group.has(pair)) or @halves.any(half => half.has(pair)))
}
