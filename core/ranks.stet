// The ranks that a caller wants in order.

import ./items { Item }

pub data Ranks { from: Size, to: Size } where from <= to

pub fn Ranks.size(self) -> Size { @to - @from }

// Those that are in `start..end`, counted from `start`.
pub fn Ranks.between(self, start: Size, end: Size) -> Ranks {
  require start <= end

  Ranks { from: @from.clamp(start, end) - start, to: @to.clamp(start, end) - start }
}

pub spec fn has_ranks_in_place<K: Item>(keys: [K], from: Int, to: Int) -> Bool {
  (every at in 0..from { may_precede(keys[at], keys[from]) })
    and (every at in from + 1..to { may_precede(keys[at - 1], keys[at]) })
    and (every at in to..keys.size { may_precede(keys[to - 1], keys[at]) })
}

// Anything may come before a NaN, and a NaN before nothing else.
spec fn may_precede<K: Item>(a: K, b: K) -> Bool { a <= b or b != b }
