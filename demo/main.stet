// Reports on a million made-up response times, in which a NaN is a request that got no answer.

import lanesort
import random

const requests = 1_000_000

fn main() {
  var rng = random.new(2027)
  var times = List.filled_by(requests, _ => {
    if rng.chance(0.001) { F64.nan() } else { 40.0 * (rng.normal() / 2.0).exp() }
  })

  // Each time carries its request's number along, so we can still say whose it is.
  var ids = List.filled_by(requests, id => u32(id))
  lanesort.sort_smallest_indexed(edit times, edit ids, 3)
  for rank in 0..3 {
    Console.print("fastest: request {ids[rank]}, {times[rank].to_fixed(2)} ms")
  }

  // One call finds all the percentiles.
  percents = [50, 99]
  ranks = percents.map(percent => requests * percent / 100)
  lanesort.sort_at_indexed(edit times, edit ids, ranks)
  for at, rank in ranks {
    Console.print("p{percents[at]}: request {ids[rank]}, {times[rank].to_fixed(2)} ms")
  }

  // A full sort leaves the NaNs at the end.
  lanesort.sort_indexed(edit times, edit ids)
  answered = times.partition_point(time => not time.is_nan())
  Console.print("slowest: request {ids[answered - 1]}, {times[answered - 1].to_fixed(2)} ms")
  Console.print("unanswered: {requests - answered}")
}
