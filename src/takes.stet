// A recording can't tell a rest from a break, so the length of the silence decides.
import ./recording { Hit, in_played_order }

const longest_rest_micros = 10_000_000

pub type Take = List<Hit> where not it.is_empty() and in_played_order(it)

// Cuts the hits, which are in order of time, at each break.
pub fn split(hits: [Hit]) -> List<Take> {
  claim are_takes_of(result, hits)

  var takes = List<Take>(), first = 0
  for at in 1..hits.size {
    if hits[at].time - hits[at - 1].time > longest_rest_micros {
      takes.push(hits[first..at])
      first = at
    }
  }

  if first < hits.size { takes.push(hits[first..]) }
  takes
}

// Every hit is in exactly one take, and takes end at just the silences of over 10 seconds.
pub spec fn are_takes_of(takes: [Take], hits: [Hit]) -> Bool {
  takes.flat_map(played => played) == hits
    and (every played in takes { has_no_break(played) })
    and every i in 1..takes.size { is_break_between(takes[i - 1], takes[i]) }
}

spec fn has_no_break(hits: [Hit]) -> Bool {
  every i in 1..hits.size { hits[i].time <= hits[i - 1].time + 10 * 1_000_000 }
}

spec fn is_break_between(earlier: [Hit], later: [Hit]) -> Bool {
  earlier.last() is some(last)
    and later.first() is some(next)
    and next.time > last.time + 10 * 1_000_000
}
