// The ranks that a caller wants in order.

pub data Ranks { from: Size, to: Size } where from <= to

pub fn Ranks.size(self) -> Size { @to - @from }

// Those that are in `start..end`, counted from `start`.
pub fn Ranks.between(self, start: Size, end: Size) -> Ranks {
  require start <= end

  Ranks { from: @from.clamp(start, end) - start, to: @to.clamp(start, end) - start }
}
