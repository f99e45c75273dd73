// Covers numbered items with sets that may overlap, by always taking the set that adds the most.

// `set` is a position among the sets, and `adds` is how many of its items no earlier pick has.
pub data Pick { set: Size, adds: Int }

// Picks sets until at most `target` of the items in 0..total are left, or no set would add any. A
// tie goes to the earlier set. No set may have an item twice.
pub fn cover(sets: [List<Size>], total: Size, target: Int) -> List<Pick> {
  // What a set adds can only fall, so it needn't be counted again until it seems to be the best.
  var waiting = Heap.of(List.filled_by(sets.size, set => Pick { set, adds: sets[set].size }), beats)
  var is_covered = List.filled(total, false), left: Int = total, picks = List<Pick>()
  while left > target {
    best = waiting.pop(beats) else break
    adds = sets[best.set].count(item => not is_covered[item])
    if adds < best.adds {
      waiting.push(Pick { ..best, adds }, beats)
    } else if adds > 0 {
      for item in sets[best.set] { is_covered[item] = true }
      picks.push(best)
      left -= adds
    }
  }

  picks
}

fn beats(one: Pick, other: Pick) -> Bool {
  one.adds > other.adds or (one.adds == other.adds and one.set < other.set)
}
