// The ranks that a caller wants in order.

// All the ranks in `from..to`, or `only` some of those, which then include the first and the last.
pub data Ranks { from: Size, to: Size, only: RankList? = none } where from <= to

// A piece of the caller's list. A part of the keys counts its ranks from its own start, which is
// rank `origin` to the caller. So the list is never changed or copied.
pub type RankList { ranks: [Int], origin: Size }
  claim every b in 0..@ranks.size {
    every a in 0..b { @ranks[a] <= @ranks[b] }
  }
  claim every rank in @ranks { rank < 1 << 48 }

// Whether a caller may ask for these ranks of `size` keys.
pub fn are_ranks(ranks: [Int], size: Size) -> Bool {
  ranks.is_sorted() and ranks.all(rank => 0 <= rank < size)
}

// Ranks that average at most this far apart are found sooner by sorting all that lies among them.
const close_gap = 16

pub fn Ranks.listed(ranks: [Int], size: Size) -> Ranks {
  require are_ranks(ranks, size), size <= 1 << 48
  claim result.to <= size

  wanted = RankList { ranks, origin: 0 }.within(0, 0, size)
  if wanted.size() <= close_gap * ranks.size { Ranks { ..wanted, only: none } } else { wanted }
}

// How far they reach, from the first to the last.
pub fn Ranks.size(self) -> Size { @to - @from }

// How many there are. One that's listed twice counts twice.
pub fn Ranks.count(self) -> Size {
  if @only is some(list) { list.ranks.size } else { @size() }
}

// The first one that's at least halfway through them.
pub fn Ranks.middle(self) -> Size {
  require @size() > 0
  claim @from <= result < @to

  halfway = @from + @size() / 2
  halfway + @between(halfway, @to).from
}

// Those that are in `start..end`, counted from `start`.
pub inline fn Ranks.between(self, start: Size, end: Size) -> Ranks {
  require start <= end

  (from, to) = (@from.clamp(start, end) - start, @to.clamp(start, end) - start)
  if @only is some(list) { list.within(start, from, to) } else { Ranks { from, to } }
}

// Those that are in `from..to`, when everything is counted from `start`.
fn RankList.within(self, start: Size, from: Size, to: Size) -> Ranks {
  require from <= to
  claim from <= result.from and result.to <= to

  origin = @origin + start
  rest = @ranks[@ranks.partition_point(rank => rank < origin + from)..]
  ranks = rest[..rest.partition_point(rank => rank < origin + to)]
  if ranks.is_empty() { return Ranks { from, to: from } }
  Ranks {
    from: ranks[0] - origin,
    to: ranks[ranks.size - 1] + 1 - origin,
    only: RankList { ranks, origin },
  }
}
