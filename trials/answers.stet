// Checks a long sort's answer against Stet's plain sort, for the trials and the benchmark. Nothing
// here calls the package.

type WrongAnswer { name: Text, fault: Text }

WrongAnswer is Shown {
  fn text(self) -> LogLine { "{@name}: {@fault}" }
}

// The ranks that a call was asked for.
pub type Request = range(Size, Size) | listed(List<Int>)

// The ranges that have to be in place afterward.
pub fn Request.ranges(self) -> List<(Size, Size)> {
  match self {
    :range(from, to) => [(from, to)]
    :listed(ranks) => ranks.map(rank => (Size(rank), Size(rank + 1)))
  }
}

// A column, before and after a plain sort.
pub data Column<K: Number> { name: Text, is_descending: Bool, input: List<K>, sorted: List<K> }

pub fn Column.new(name: Str, take input: List<K>, is_descending: Bool = false) -> Column<K> {
  sorted = plain_sort(input, is_descending)
  Column { name, is_descending, input, sorted }
}

pub fn plain_sort<K: Number>(keys: [K], is_descending: Bool) -> List<K> {
  var sorted = keys.sorted()
  if is_descending { sorted[..keys.count(key => key == key)].reverse() }
  sorted
}

pub fn Column.insist(self, is_right: Bool, fault: Str) {
  if not is_right { fail WrongAnswer { name: @name, fault } }
}

// All that an indexed call promises. `origin` gives the position that an index began at.
pub fn Column.check_entries<K, I: Number>(
  self,
  keys: [K],
  indexes: [I],
  origin: fn(I) -> Int,
  request: Request,
  is_by_index: Bool,
) {
  @check_indexes(keys, indexes, origin)
  for (from, to) in request.ranges() {
    @check_ranks(keys, from, to)
    if is_by_index { @check_ties(keys, indexes, from, to) }
  }
}

// `from..to` has to be as the plain sort left it, and the other keys on their correct sides.
pub fn Column.check_ranks(self, keys: [K], from: Size, to: Size) {
  is_right = every_place(keys.size, at => {
    (at >= to or @may_precede(keys[at], @sorted[max(at, from)]))
      and (at < from or @may_precede(@sorted[min(at, to - 1)], keys[at]))
  })

  @insist(is_right, "ranks {from}..{to} differ from the plain sort's")
}

// The keys have to be the input's, in any order.
pub fn Column.check_keys(self, keys: [K]) {
  found = plain_sort(keys, @is_descending)
  is_right = every_place(keys.size, at => is_tie(found[at], @sorted[at]))
    and keys.count(is_negative_zero) == @input.count(is_negative_zero)
  @insist(is_right, "a key was lost")
}

// Each of the input's keys has to be there once, beside the position that it came from.
pub fn Column.check_indexes<K, I: Number>(self, keys: [K], indexes: [I], origin: fn(I) -> Int) {
  var is_seen = List.filled(keys.size, false)
  for index in indexes { is_seen[origin(index)] = true }
  @insist(not is_seen.has(false), "an index was lost")
  is_right = every_place(keys.size, at => is_same(keys[at], @input[origin(indexes[at])]))
  @insist(is_right, "a key was parted from its index")
}

// Each key has to be in the order of its index with the nearest other wanted key, if the two tie.
fn Column.check_ties<K, I: Number>(self, keys: [K], indexes: [I], from: Size, to: Size) {
  is_right = every_place(keys.size, at => {
    (first, second) = if at <= from { (at, from) } else { (min(at, to) - 1, at) }
    not is_tie(keys[first], keys[second]) or indexes[first] <= indexes[second]
  })

  @insist(is_right, "ties around {from}..{to} aren't in the order of their indexes")
}

pub fn Column.count_ties(self, key: K) -> Int { @input.count(other => is_tie(key, other)) }

fn is_tie<K: Number>(a: K, b: K) -> Bool { a == b or (a != a and b != b) }

fn is_same<K: Number>(a: K, b: K) -> Bool {
  is_tie(a, b) and is_negative_zero(a) == is_negative_zero(b)
}

fn is_negative_zero<K: Number>(key: K) -> Bool { key == 0 and 1.0 / F64(key) < 0.0 }

fn Column.may_precede(self, a: K, b: K) -> Bool {
  b != b or if @is_descending { a >= b } else { a <= b }
}

fn every_place(size: Size, holds: fn(Int) -> Bool) -> Bool {
  for at in 0..size {
    if not holds(at) { return false }
  }

  true
}
