// Sorts keys that have indexes, by either rule for ties.
//
// Ties by index take two stages. The first puts the wanted ranks' keys in order, and leaves each of
// their groups in one piece. A group is all the keys that tie. The second sorts the indexes of
// those groups as if they were bare keys, since a group's own keys needn't move.
//
// A group is only sorted as far as its wanted ranks need. So a range takes a partial sort of the
// groups at its two ends, and a list takes one of each group that holds a listed rank.

import ./directions { Direction }
import ./items { IndexItem, Item, no_indexes }
import ./moves { on_both_sides, task_size }
import ./order { Options, order, order_on_one_core }
import ./parts { Work, pieces_take_less }
import ./ranks { Ranks }
import ./scans { has_both_zeros, is_tie, tied_size, untied_size }
import ./small

pub type Ties = any_order | by_index

// Both stages sort with these, so that a page costs neither of them a reversal of all its entries.
// Only the first needs its groups kept. In the second that can only widen a merge of indexes, which
// changes no wanted rank, but does decide how the group's other entries are arranged.
const by_index_options = Options { always_reverses: false, keeps_groups: true }

// Puts the entries of the wanted ranks in order, with any NaNs last.
pub fn order_entries<K: Item, I: IndexItem>(
  edit keys: [K],
  edit indexes: [I],
  wanted: Ranks,
  direction: Direction,
  ties: Ties,
) {
  require indexes.size == keys.size, wanted.to <= keys.size

  options = if ties is :by_index { by_index_options } else { Options {} }
  _ = order(edit keys, edit indexes, wanted, direction, options)
  if ties is :by_index { _ = break_ties(edit keys, edit indexes, wanted) }
}

// Like `order_entries`, but it starts no thread and allocates nothing. It never merges, so its
// groups are always in one piece.
pub fn order_entries_on_one_core<K: Item, I: IndexItem>(
  edit keys: [K],
  edit indexes: [I],
  wanted: Ranks,
  direction: Direction,
  ties: Ties,
) {
  require indexes.size == keys.size, wanted.to <= keys.size

  _ = order_on_one_core(edit keys, edit indexes, wanted, direction)
  if ties is :by_index { _ = break_ties_on_one_core(edit keys, edit indexes, wanted) }
}

// The second stage. It sorts the group in the middle of the wanted ranks, and then those on its two
// sides at the same time, until they're too short to share.
pub fn break_ties<K: Item, I: Item>(edit keys: [K], edit indexes: [I], wanted: Ranks) -> Work {
  require indexes.size == keys.size, wanted.to <= keys.size
  claim result.is_n_log_n(keys.size)
  decreases wanted.span()

  if wanted.is_empty() { return Work {} }
  if range_of_groups(keys, wanted).span() < 2 * task_size {
    return break_ties_on_one_core(edit keys, edit indexes, wanted)
  }

  // Only a wanted rank's group is sure to be in one piece, so this takes the first from halfway on.
  halfway = wanted.from + wanted.span() / 2
  middle = halfway + wanted.between(halfway, wanted.to).from
  Ranks { from, to, .. } = range_of_groups(keys, Ranks.range(middle, middle + 1))
  work = sort_group(edit keys[from..to], edit indexes[from..to], wanted.between(from, to))
  sides = [wanted.between(0, min(from, halfway)), wanted.between(to, keys.size)]
  (left, right) = on_both_sides(
    edit keys,
    edit indexes,
    from,
    to,
    (side, edit side_keys, edit side_indexes) => {
      // allow(deep-input): it halves the wanted ranks.
      break_ties(edit side_keys, edit side_indexes, sides[side])
    },
  )

  proof pieces_take_less(from, to - from, to)
  proof pieces_take_less(to, keys.size - to, keys.size)
  left.plus(right).plus(work)
}

// Like `break_ties`, but it starts no thread and allocates nothing.
fn break_ties_on_one_core<K: Item, I: Item>(
  edit keys: [K],
  edit indexes: [I],
  wanted: Ranks,
) -> Work {
  require indexes.size == keys.size, wanted.to <= keys.size
  claim result.is_n_log_n(keys.size)

  if wanted.is_empty() { return Work {} }
  Ranks { from, to, .. } = range_of_groups(keys, wanted)
  var work = Work {}, done = from
  while done < to {
    invariant done <= to and work.is_n_log_n(done)
    decreases to - done

    start = done
      + if wanted.is_listed() {
        unwanted_size(keys[done..to], wanted.between(done, to))
      } else {
        untied_size(keys[done..to])
      }

    if start == to { break }
    end = start + tied_size(keys[start..to])
    proof pieces_take_less(done, end - start, end)
    edit group = keys[start..end]
    edit group_indexes = indexes[start..end]

    // Most groups are so short that it doesn't pay to ask which of their ranks are wanted.
    if group.size <= small.insertion_size and not has_both_zeros(group) {
      var nothing = no_indexes()
      small.sort_by_insertion(edit group_indexes, edit nothing)
    } else {
      work = work.plus(
        sort_group_on_one_core(edit group, edit group_indexes, wanted.between(start, end))
      )
    }

    done = end
  }

  // The limit for the keys that are done is within the whole list's. Without this step, the proof
  // takes a long search.
  proof pieces_take_less(done, 0, keys.size)
  work
}

// How many keys come before the first group that has a wanted rank.
fn unwanted_size<K: Item>(keys: [K], wanted: Ranks) -> Size {
  require wanted.to <= keys.size
  claim result <= keys.size

  if wanted.is_empty() { return keys.size }
  keys[..wanted.from].partition_point(key => not is_tie(key, keys[wanted.from]))
}

// The range from the start of the first rank's group to the end of the last one's. The first stage
// has to be done.
fn range_of_groups<K: Item>(keys: [K], ranks: Ranks) -> Ranks {
  from constants
  require ranks.from < ranks.to <= keys.size
  claim result.from <= ranks.from and ranks.to <= result.to <= keys.size

  Ranks { from, to, .. } = ranks
  Ranks.range(
    keys[..from].partition_point(key => not is_tie(key, keys[from])),
    to + keys[to..].partition_point(key => is_tie(key, keys[to - 1])),
  )
}

// Puts the wanted ranks of one group in the order of their indexes. They count from its start.
fn sort_group<K: Item, I: Item>(edit keys: [K], edit indexes: [I], wanted: Ranks) -> Work {
  require indexes.size == keys.size, wanted.to <= keys.size
  claim result.is_n_log_n(keys.size)

  // Each zero's sign has to follow its index, so here the keys ride along as indexes usually do.
  if has_both_zeros(keys) {
    return order(edit indexes, edit keys, wanted, :ascending, by_index_options)
  }

  var nothing = no_indexes()
  order(edit indexes, edit nothing, wanted, :ascending, by_index_options)
}

// Like `sort_group`, but it starts no thread and allocates nothing.
inline fn sort_group_on_one_core<K: Item, I: Item>(
  edit keys: [K],
  edit indexes: [I],
  wanted: Ranks,
) -> Work {
  require indexes.size == keys.size, wanted.to <= keys.size
  claim result.is_n_log_n(keys.size)

  if has_both_zeros(keys) {
    return order_on_one_core(edit indexes, edit keys, wanted, :ascending)
  }

  var nothing = no_indexes()
  order_on_one_core(edit indexes, edit nothing, wanted, :ascending)
}
