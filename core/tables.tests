test "keys that collide are counted until there are too many of them" {
  var colliding = List<u32>(), key: u32 = 0
  while colliding.size <= max_probes {
    if home(key) == home(u32(0)) { colliding.insert(0, key) }
    key += 1
  }

  var table = HashTable<u32>.new()
  expect table.add(colliding[1..].repeat(5))
  expect table.entries() == colliding[1..].map(other => (other, u32(5)))
  expect not table.add(colliding)
}
