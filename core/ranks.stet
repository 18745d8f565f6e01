// The ranks that a caller wants in order.

// All the ranks in `from..to`, or only those that are `listed`, which then include the first and
// the last. A part of the keys counts its ranks from its own start, which is rank `origin` to the
// list. So the caller's list is never changed or copied.
pub data Ranks { from: Size, to: Size, listed: [Int] = [], origin: Size = 0 }
  where from <= to and origin + to <= 1 << 56

// Whether a caller may ask for these ranks of `size` keys.
pub fn are_ranks(ranks: [Int], size: Size) -> Bool {
  claim result == (is_rising(ranks) and every rank in ranks { 0 <= rank < size })

  ranks.is_sorted() and ranks.all(rank => 0 <= rank < size)
}

// The public calls can't `require` this, or callers in other packages would be warned of its loop.
pub fn check_ranks(ranks: [Int], size: Size) {
  claim are_ranks(ranks, size)

  if not are_ranks(ranks, size) { panic("the ranks must be in order, and among the keys") }
}

// Ranks that average at most this far apart are found sooner by sorting all that lies among them.
const close_gap = 16

pub fn Ranks.of_list(listed: [Int], size: Size) -> Ranks {
  proved require are_ranks(listed, size)
  claim result.to <= size

  wanted = Ranks { from: 0, to: size, listed }.listed_between(0, size)
  if wanted.size() <= close_gap * listed.size { Ranks { ..wanted, listed: [] } } else { wanted }
}

pub fn Ranks.is_listed(self) -> Bool { not @listed.is_empty() }

// How far they reach, from the first to the last.
pub fn Ranks.size(self) -> Size { @to - @from }

// How many there are. One that's listed twice counts twice.
pub fn Ranks.count(self) -> Int {
  if not @is_listed() { return @size() }
  count_below(@listed, @origin + @to) - count_below(@listed, @origin + @from)
}

// Those that are in `start..end`, counted from `start`.
pub inline fn Ranks.between(self, start: Size, end: Size) -> Ranks {
  require start <= end

  if @is_listed() { return @listed_between(start, end) }
  Ranks { from: @from.clamp(start, end) - start, to: @to.clamp(start, end) - start }
}

fn Ranks.listed_between(self, start: Size, end: Size) -> Ranks {
  require start <= end
  claim result.to == 0
    or (max(@from, start) <= start + result.from and start + result.to <= min(@to, end))
  claim result.to == 0 or result.from < result.to

  before = count_below(@listed, @origin + max(@from, start))
  through = count_below(@listed, @origin + min(@to, end))
  if before == @listed.size or through == 0 or @listed[through - 1] < @listed[before] {
    return Ranks { from: 0, to: 0 }
  }

  origin = @origin + start
  Ranks {
    from: @listed[before] - origin,
    to: @listed[through - 1] + 1 - origin,
    listed: @listed,
    origin,
  }
}

fn count_below(ranks: [Int], limit: Int) -> Size {
  claim result <= ranks.size
  claim result == 0 or ranks[result - 1] < limit
  claim result == ranks.size or ranks[result] >= limit

  ranks.partition_point(rank => rank < limit)
}

spec fn is_rising(ranks: [Int]) -> Bool {
  every b in 0..ranks.size {
    every a in 0..b { ranks[a] <= ranks[b] }
  }
}

spec fn Ranks.has(self, rank: Int) -> Bool {
  @from <= rank < @to and (@listed.size == 0 or @listed.has(@origin + rank))
}

// Every rank that the caller lists is wanted.
pub proof fn listed_ranks_are_wanted(listed: [Int], size: Size, rank: Int) {
  require listed.size <= 1 << 48, are_ranks(listed, size), listed.has(rank)
  claim Ranks.of_list(listed, size).has(rank) and is_rising(Ranks.of_list(listed, size).listed)
}

// A part of the keys wants just the ranks that are in it.
pub proof fn parts_keep_their_ranks(wanted: Ranks, start: Size, end: Size, rank: Int) {
  require is_rising(wanted.listed), start <= rank < end
  claim wanted.between(start, end).has(rank - start) == wanted.has(rank)
  claim is_rising(wanted.between(start, end).listed)
}
