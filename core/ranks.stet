// The ranks that a caller wants in order, and those of them that fall in each part of the keys.

// Some ranks of a list of keys, counted from its start. `from` is the first and `to` is one past
// the last, so they're equal if there are none.
pub type Ranks { pub readonly from: Size, pub readonly to: Size, selection: Selection }
  where from <= to and selection.origin() + to <= 1 << 56

// Which of the ranks in `from..to` are wanted.
type Selection = whole_range | listed(Listing)

inline fn Selection.origin(self) -> Size {
  if self is :listed(listing) { listing.origin } else { 0 }
}

// A list of ranks, as a part of the keys sees it. The list is never changed or copied, so it still
// counts from the start of all the keys, and the part begins at its rank `origin`. Every method
// takes and gives ranks that count from there.
type Listing { ranks: [Int], origin: Size }

// Whether a caller may ask for these ranks of `size` keys.
pub fn are_ranks(ranks: [Int], size: Size) -> Bool {
  claim result == (is_rising(ranks) and every rank in ranks { 0 <= rank < size })

  ranks.is_sorted() and ranks.all(rank => 0 <= rank < size)
}

// The public calls can't `require` this, or callers in other packages would be warned of its loop.
pub fn check_ranks(ranks: [Int], size: Size) {
  claim are_ranks(ranks, size)

  if not are_ranks(ranks, size) { panic("the ranks must be in order, and among the keys") }
}

// Every rank in `from..to`.
pub inline fn Ranks.range(from: Size, to: Size) -> Ranks {
  require from <= to

  Ranks { from, to, selection: :whole_range }
}

// Just the listed ranks of `size` keys. They have to go from least to greatest.
pub fn Ranks.exactly(listed: [Int], size: Size) -> Ranks {
  claim result.to <= size

  Listing { ranks: listed, origin: 0 }.within(0, size)
}

// Ranks that average at most this far apart are found sooner by sorting all that lies among them.
const close_gap = 16

// The listed ranks of `size` keys, and also those between them if that's faster.
pub fn Ranks.of_list(listed: [Int], size: Size) -> Ranks {
  proved require are_ranks(listed, size)
  claim result.to <= size

  wanted = Ranks.exactly(listed, size)
  if wanted.span() <= close_gap * listed.size {
    Ranks.range(wanted.from, wanted.to)
  } else {
    wanted
  }
}

pub fn Ranks.is_empty(self) -> Bool { @from == @to }

pub fn Ranks.is_listed(self) -> Bool { @selection is :listed(_) }

// How far they reach, from the first to the last.
pub fn Ranks.span(self) -> Size { @to - @from }

// How many there are. One that's listed twice counts twice.
pub fn Ranks.count(self) -> Int {
  match @selection {
    :whole_range => @span()
    :listed(listing) => listing.count_below(@to) - listing.count_below(@from)
  }
}

// Those that are in `start..end`, counted from `start`.
pub inline fn Ranks.between(self, start: Size, end: Size) -> Ranks {
  require start <= end

  (from, to) = (@from.clamp(start, end) - start, @to.clamp(start, end) - start)
  if @selection is :listed(listing) and from < to {
    return Listing { ..listing, origin: listing.origin + start }.within(from, to)
  }

  Ranks.range(from, to)
}

// The listed ranks that are in `from..to`.
fn Listing.within(self, from: Size, to: Size) -> Ranks {
  require @origin + to <= 1 << 56
  claim result.to == 0 or from <= result.from < result.to <= to

  (start, end) = (@count_below(from), @count_below(to))
  if start == @ranks.size or end == 0 or @ranks[end - 1] < @ranks[start] {
    return Ranks.range(0, 0)
  }

  (first, last) = (@ranks[start] - @origin, @ranks[end - 1] - @origin)
  Ranks { from: first, to: last + 1, selection: :listed(self) }
}

fn Listing.count_below(self, limit: Size) -> Size {
  claim result <= @ranks.size
  claim result == 0 or @ranks[result - 1] < @origin + limit
  claim result == @ranks.size or @ranks[result] >= @origin + limit

  @ranks.partition_point(rank => rank < @origin + limit)
}

spec fn is_rising(ranks: [Int]) -> Bool {
  every b in 0..ranks.size {
    every a in 0..b { ranks[a] <= ranks[b] }
  }
}

spec fn Ranks.has(self, rank: Int) -> Bool {
  @from <= rank < @to
    and if @selection is :listed(listing) { listing.ranks.has(listing.origin + rank) } else { true }
}

spec fn Ranks.is_in_order(self) -> Bool {
  if @selection is :listed(listing) { is_rising(listing.ranks) } else { true }
}

// Every rank that the caller lists is wanted.
pub proof fn listed_ranks_are_wanted(listed: [Int], size: Size, rank: Int) {
  require listed.size <= 1 << 48, are_ranks(listed, size), listed.has(rank)
  claim Ranks.of_list(listed, size).has(rank) and Ranks.of_list(listed, size).is_in_order()
}

// A part of the keys wants just the ranks that are in it.
pub proof fn parts_keep_their_ranks(wanted: Ranks, start: Size, end: Size, rank: Int) {
  require wanted.is_in_order(), start <= rank < end
  claim wanted.between(start, end).has(rank - start) == wanted.has(rank)
  claim wanted.between(start, end).is_in_order()
}
