// Covers numbered items with sets that may overlap, by always taking the set that adds the most.

// `set` is a position among the sets, and `adds` is how many of its items no earlier pick has.
pub data Pick { set: Size, adds: Int }

pub spec fn is_picked(sets: [List<Size>], picks: [Pick], item: Size) -> Bool {
  any pick in picks { sets.get(pick.set) is some(set) and set.has(item) }
}

pub spec fn would_add(sets: [List<Size>], picks: [Pick], set: Int) -> Int {
  if sets.get(set) is some(items) {
    items.count(item => not is_picked(sets, picks, item))
  } else {
    0
  }
}

// Whether no set would add more than `next` after these picks, and no earlier one as much.
spec fn is_best(sets: [List<Size>], picks: [Pick], next: Pick) -> Bool {
  next.set < sets.size
    and next.adds == would_add(sets, picks, next.set)
    and next.adds > 0
    and every set in 0..sets.size {
      would_add(sets, picks, set) < next.adds
        or (would_add(sets, picks, set) == next.adds and set >= next.set)
    }
}

// Picks sets until at most `target` of the items in 0..total are left, or no set would add any. A
// tie goes to the earlier set. No set may have an item twice.
pub fn cover(sets: [List<Size>], total: Size, target: Int) -> List<Pick> {
  require every set in sets {
    every item in set { item < total }
  }

  claim every at, pick in result { is_best(sets, result[..at], pick) }

  // It stops as soon as the target is met, and otherwise only when nothing would help.
  claim if result.last() is some(last) {
    total - result.sum(pick => pick.adds) + last.adds > target
  }

  claim if total - result.sum(pick => pick.adds) > target {
    every set in 0..sets.size { would_add(sets, result, set) == 0 }
  }

  // What a set adds can only fall, so it needn't be counted again until it seems to be the best.
  var waiting = Heap.of(List.filled_by(sets.size, set => Pick { set, adds: sets[set].size }), beats)
  var is_covered = List.filled(total, false), left: Int = total, picks = List<Pick>()
  while left > target {
    invariant left == total - picks.sum(pick => pick.adds)
    invariant every item, flag in is_covered { flag == is_picked(sets, picks, item) }
    invariant every at, pick in picks { is_best(sets, picks[..at], pick) }
    invariant is_heap(waiting.items(), beats)
    invariant every entry in waiting.items() {
      entry.set < sets.size and entry.adds >= would_add(sets, picks, entry.set)
    }

    invariant every set in 0..sets.size {
      would_add(sets, picks, set) == 0 or any entry in waiting.items() { entry.set == set }
    }

    best = waiting.pop(beats) else break
    adds = sets[best.set].count(item => not is_covered[item])
    if adds < best.adds {
      waiting.push(Pick { ..best, adds }, beats)
    } else if adds > 0 {
      proof picking_one_more(sets, picks, best)
      set_flags(edit is_covered, sets[best.set])
      picks.push(best)
      left -= adds
    }
  }

  picks
}

fn set_flags(edit flags: [Bool], positions: [Size]) {
  require every at in positions { at < flags.size }
  claim every at, flag in flags { flag == ((old flags)[at] or positions.has(at)) }

  for position in positions { flags[position] = true }
}

proof fn picking_one_more(sets: [List<Size>], picks: [Pick], next: Pick) {
  require next.set < sets.size
  claim every item: Size {
    is_picked(sets, picks + [next], item)
      == (is_picked(sets, picks, item) or sets[next.set].has(item))
  }

  claim would_add(sets, picks + [next], next.set) == 0
  claim every set in 0..sets.size {
    would_add(sets, picks + [next], set) <= would_add(sets, picks, set)
  }
}

fn beats(one: Pick, other: Pick) -> Bool {
  one.adds > other.adds or (one.adds == other.adds and one.set < other.set)
}
