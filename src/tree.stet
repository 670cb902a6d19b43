// The tree of score ranges inside a q-digest.
//
// A node counts players whose scores are somewhere in its range, and its children cover the two
// halves of that range. Nodes don't store their ranges, so each function is given the root's.
// A node also keeps the total of its upper half, so that a lookup follows just one path down.
import ./span { Span }

part proofs/tree

pub type Tree = empty | node(count: Size, lower: Tree, upper: Tree, in_upper: Size)

// The least and the most that a number of players can be.
pub data Tally { least: Size, most: Size }

pub spec fn total(tree: Tree) -> Int {
  claim result >= 0

  :node(count, lower, upper, _) = tree else return 0
  count + total(lower) + total(upper)
}

// Each node has a range of at least one score, and the right total for its upper half.
pub spec fn is_well_formed(tree: Tree, range: Span) -> Bool {
  :node(_, lower, upper, in_upper) = tree else return true
  range.length() >= 1
    and in_upper == total(upper)
    and is_well_formed(lower, range.lower_half())
    and is_well_formed(upper, range.upper_half())
}

// The players whose whole range is above `mark`.
pub spec fn surely_above(tree: Tree, range: Span, mark: Int) -> Int {
  claim 0 <= result <= total(tree)

  :node(count, lower, upper, _) = tree else return 0
  here = if range.start > mark { count } else { 0 }
  here
    + surely_above(lower, range.lower_half(), mark)
    + surely_above(upper, range.upper_half(), mark)
}

// The players whose range has any score above `mark`.
pub spec fn maybe_above(tree: Tree, range: Span, mark: Int) -> Int {
  claim 0 <= result <= total(tree)

  :node(count, lower, upper, _) = tree else return 0
  here = if range.end - 1 > mark { count } else { 0 }
  here + maybe_above(lower, range.lower_half(), mark) + maybe_above(upper, range.upper_half(), mark)
}

// The ranges that hold any players. The other nodes are only the way to them.
pub spec fn ranges(tree: Tree) -> Int {
  claim result >= 0

  :node(count, lower, upper, _) = tree else return 0
  min(count, 1) + ranges(lower) + ranges(upper)
}

// The most players in any range of several scores.
pub spec fn fullest(tree: Tree, range: Span) -> Int {
  claim result >= 0

  :node(count, lower, upper, _) = tree else return 0
  in_halves = max(fullest(lower, range.lower_half()), fullest(upper, range.upper_half()))
  if range.length() > 1 { max(count, in_halves) } else { in_halves }
}

// Every range whose halves hold any players has more than `threshold` together with them.
pub spec fn is_folded(tree: Tree, threshold: Int) -> Bool {
  :node(count, lower, upper, _) = tree else return true
  in_halves = lower.own_count() + upper.own_count()
  (in_halves == 0 or count + in_halves > threshold)
    and is_folded(lower, threshold)
    and is_folded(upper, threshold)
}

// How many levels below the root the players are, added up.
pub spec fn depth_sum(tree: Tree) -> Int {
  claim result >= 0

  :node(_, lower, upper, _) = tree else return 0
  total(lower) + total(upper) + depth_sum(lower) + depth_sum(upper)
}

// Counts one more player, in the leaf for exactly this score.
pub fn Tree.insert(edit self, range: Span, score: Int) {
  proved require range.has(score) and is_well_formed(self, range)
  claim is_well_formed(self, range)
  claim total(self) == total(old self) + 1
  claim every mark: Int {
    surely_above(self, range, mark)
      == surely_above(old self, range, mark) + if score > mark { 1 } else { 0 }
  }

  claim every mark: Int {
    maybe_above(self, range, mark)
      == maybe_above(old self, range, mark) + if score > mark { 1 } else { 0 }
  }

  claim fullest(self, range) == fullest(old self, range)

  // Most of the nodes on the way are already there, and this is quickest if it expects one.
  :node(count, lower, upper, in_upper) = edit self else {
    self = :node(0, :empty, :empty, 0)
    return @insert(range, score)
  }

  if range.length() == 1 {
    count += 1
  } else if range.lower_half().has(score) {
    lower.insert(range.lower_half(), score)
  } else {
    in_upper += 1
    upper.insert(range.upper_half(), score)
  }
}

// Adds another tree's counts to this one's, range by range.
pub fn Tree.add(edit self, other: Tree, range: Span) {
  proved require is_well_formed(self, range) and is_well_formed(other, range)
  claim is_well_formed(self, range)
  claim total(self) == total(old self) + total(other)
  claim every mark: Int {
    surely_above(self, range, mark)
      == surely_above(old self, range, mark) + surely_above(other, range, mark)
  }

  claim every mark: Int {
    maybe_above(self, range, mark)
      == maybe_above(old self, range, mark) + maybe_above(other, range, mark)
  }

  claim fullest(self, range) <= fullest(old self, range) + fullest(other, range)

  :node(other_count, other_lower, other_upper, other_in_upper) = other else return
  if self is :empty { self = :node(0, :empty, :empty, 0) }
  :node(count, lower, upper, in_upper) = edit self else panic("the node was just made")
  count += other_count
  in_upper += other_in_upper
  lower.add(other_lower, range.lower_half())
  upper.add(other_upper, range.upper_half())
}

pub fn Tree.players_above(self, range: Span, mark: Int) -> Tally {
  proved require is_well_formed(self, range)
  claim result.least == surely_above(self, range, mark)
  claim result.most == maybe_above(self, range, mark)

  :node(count, lower, upper, in_upper) = self else return Tally { least: 0, most: 0 }
  proof one_side_is_certain(lower, range.lower_half(), mark)
  proof one_side_is_certain(upper, range.upper_half(), mark)
  if range.end - 1 <= mark { return Tally { least: 0, most: 0 } }

  // Either all of the upper half is above the mark, or none of the lower half is.
  (part, whole) = if range.upper_half().start > mark {
    (lower.players_above(range.lower_half(), mark), in_upper)
  } else {
    (upper.players_above(range.upper_half(), mark), 0)
  }

  Tally {
    least: part.least + whole + if range.start > mark { count } else { 0 },
    most: part.most + whole + count,
  }
}

pub fn Tree.range_count(self) -> Size {
  claim result == ranges(self)

  :node(count, lower, upper, _) = self else return 0
  min(count, 1) + lower.range_count() + upper.range_count()
}

// Goes up the tree once. Wherever a range and its two halves hold at most `threshold` players
// between them, the halves' players move into the whole range.
pub fn Tree.fold(edit self, range: Span, threshold: Size) {
  proved require is_well_formed(self, range)
  claim is_well_formed(self, range)
  claim total(self) == total(old self)
  claim every mark: Int {
    surely_above(self, range, mark) <= surely_above(old self, range, mark)
  }

  claim every mark: Int {
    maybe_above(self, range, mark) >= maybe_above(old self, range, mark)
  }

  claim fullest(self, range) <= max(fullest(old self, range), threshold)

  // It makes progress unless there's nothing left to fold.
  claim depth_sum(self) <= depth_sum(old self)
  claim depth_sum(self) < depth_sum(old self) or (self == old self and is_folded(self, threshold))

  :node(count, lower, upper, in_upper) = edit self else return
  lower.fold(range.lower_half(), threshold)
  upper.fold(range.upper_half(), threshold)
  in_halves = lower.own_count() + upper.own_count()
  if in_halves > 0 and count + in_halves <= threshold {
    count += in_halves
    in_upper -= upper.own_count()
    lower.clear_own_count()
    upper.clear_own_count()
  }
}

fn Tree.own_count(self) -> Size {
  if self is :node(count, _, _, _) { count } else { 0 }
}

fn Tree.clear_own_count(edit self) {
  :node(count, lower, upper, _) = edit self else return
  count = 0
  if lower is :empty and upper is :empty { self = :empty }
}
