// The tree of score ranges inside a q-digest.
//
// A node counts players whose scores are somewhere in its range, and its children cover the two
// halves of that range. Nodes don't store their ranges, so each function is given the root's.
import ./span { Span }

pub type Tree = empty | node(count: Size, lower: Tree, upper: Tree)

// The least and the most that a number of players can be.
pub data Tally { least: Size, most: Size }

pub spec fn total(tree: Tree) -> Int {
  claim result >= 0

  :node(count, lower, upper) = tree else return 0
  count + total(lower) + total(upper)
}

// The players whose whole range is above `mark`.
pub spec fn surely_above(tree: Tree, range: Span, mark: Int) -> Int {
  claim 0 <= result <= total(tree)

  :node(count, lower, upper) = tree else return 0
  here = if range.start > mark { count } else { 0 }
  here
    + surely_above(lower, range.lower_half(), mark)
    + surely_above(upper, range.upper_half(), mark)
}

// The players whose range has any score above `mark`.
pub spec fn maybe_above(tree: Tree, range: Span, mark: Int) -> Int {
  claim 0 <= result <= total(tree)

  :node(count, lower, upper) = tree else return 0
  here = if range.end - 1 > mark { count } else { 0 }
  here + maybe_above(lower, range.lower_half(), mark) + maybe_above(upper, range.upper_half(), mark)
}

// Counts one more player, in the leaf for exactly this score.
pub fn Tree.insert(edit self, range: Span, score: Int) {
  proved require range.has(score)
  claim total(self) == total(old self) + 1
  claim every mark: Int {
    surely_above(self, range, mark)
      == surely_above(old self, range, mark) + if score > mark { 1 } else { 0 }
  }

  claim every mark: Int {
    maybe_above(self, range, mark)
      == maybe_above(old self, range, mark) + if score > mark { 1 } else { 0 }
  }

  if self is :empty { self = :node(0, :empty, :empty) }
  :node(count, lower, upper) = edit self else panic("the node was just made")
  if range.length() == 1 {
    count += 1
  } else if range.lower_half().has(score) {
    lower.insert(range.lower_half(), score)
  } else {
    upper.insert(range.upper_half(), score)
  }
}

pub fn Tree.players_above(self, range: Span, mark: Int) -> Tally {
  claim result.least == surely_above(self, range, mark)
  claim result.most == maybe_above(self, range, mark)

  :node(count, lower, upper) = self else return Tally { least: 0, most: 0 }
  in_lower = lower.players_above(range.lower_half(), mark)
  in_upper = upper.players_above(range.upper_half(), mark)
  Tally {
    least: in_lower.least + in_upper.least + if range.start > mark { count } else { 0 },
    most: in_lower.most + in_upper.most + if range.end - 1 > mark { count } else { 0 },
  }
}
