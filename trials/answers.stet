// Checks a long sort's answer against Stet's plain sort. Nothing here calls the package.

type WrongAnswer { name: Text, fault: Text }

WrongAnswer is Shown {
  fn text(self) -> LogLine { "{@name}: {@fault}" }
}

// A column, before and after a plain sort.
pub data Column<K: Number> { name: Text, input: List<K>, sorted: List<K> }

pub fn Column.new(name: Str, take input: List<K>) -> Column<K> {
  sorted = input.sorted()
  Column { name, input, sorted }
}

pub fn Column.insist(self, is_right: Bool, fault: Str) {
  if not is_right { fail WrongAnswer { name: @name, fault } }
}

// Sorting each side by itself has to finish the job, without touching `from..to`.
pub fn Column.check_ranks(self, keys: [K], from: Size, to: Size) {
  var finished = copy keys
  finished[..from].sort()
  finished[to..].sort()
  is_right = every_place(keys.size, at => is_tie(finished[at], @sorted[at]))
  @insist(is_right, "ranks {from}..{to} differ from the plain sort's")
}

// Each of the input's keys has to be there once, beside the position that it came from.
pub fn Column.check_indexes<K, I: Number>(self, keys: [K], indexes: [I], origin: fn(I) -> Int) {
  var is_seen = List.filled(keys.size, false)
  for index in indexes { is_seen[origin(index)] = true }
  @insist(not is_seen.has(false), "an index was lost")
  is_right = every_place(keys.size, at => is_tie(keys[at], @input[origin(indexes[at])]))
  @insist(is_right, "a key was parted from its index")
}

fn is_tie<K: Number>(a: K, b: K) -> Bool { a == b or (a != a and b != b) }

fn every_place(size: Size, holds: fn(Int) -> Bool) -> Bool {
  for at in 0..size {
    if not holds(at) { return false }
  }

  true
}
