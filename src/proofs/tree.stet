part of tree

// Only the ranges on the way down to the mark leave any doubt, and there's one on each level.
pub proof fn doubt_is_small(tree: Tree, range: Span, levels: Int, cap: Int, mark: Int) {
  require fullest(tree, range) <= cap, 0 <= levels <= 20, range.length() <= 1 << levels
  claim maybe_above(tree, range, mark) - surely_above(tree, range, mark)
    <= if range.start <= mark < range.end - 1 { levels * cap } else { 0 }

  if tree is :node(_, lower, upper, _) {
    doubt_is_small(lower, range.lower_half(), max(levels - 1, 0), cap, mark)
    doubt_is_small(upper, range.upper_half(), max(levels - 1, 0), cap, mark)
  }
}

// Each pair of halves that's left has more than `threshold` players with its parent, and a player
// is in two such families at most.
proof fn folded_is_small(tree: Tree, threshold: Int) {
  require is_folded(tree, threshold), threshold >= 0
  claim (threshold + 1) * (ranges(tree) - min(tree.own_count(), 1))
    <= 4 * total(tree) - 2 * tree.own_count()

  if tree is :node(_, lower, upper, _) {
    folded_is_small(lower, threshold)
    folded_is_small(upper, threshold)
  }
}

pub proof fn folded_fits(tree: Tree, limit: Int) {
  require limit >= 1
  claim if is_folded(tree, 4 * total(tree) / limit) { ranges(tree) <= limit }

  if is_folded(tree, 4 * total(tree) / limit) { folded_is_small(tree, 4 * total(tree) / limit) }
}

// A range that the mark doesn't split has either all of its players above the mark, or none.
proof fn one_side_is_certain(tree: Tree, range: Span, mark: Int) {
  require is_well_formed(tree, range)
  claim if range.start > mark {
    surely_above(tree, range, mark) == total(tree) and maybe_above(tree, range, mark) == total(tree)
  }

  claim if range.end - 1 <= mark {
    surely_above(tree, range, mark) == 0 and maybe_above(tree, range, mark) == 0
  }

  if tree is :node(_, lower, upper, _) {
    one_side_is_certain(lower, range.lower_half(), mark)
    one_side_is_certain(upper, range.upper_half(), mark)
  }
}
