// The new version: the best-scoring way to divide every bar into nested twos and threes.
//
// A hit goes to the note that starts nearest to it, so one that's a little early belongs to the
// next span, even in the next bar. Spans therefore can't be chosen one at a time. But all that a
// draft passes on to later spans is how many hits it has placed, so the search goes from left to
// right and keeps just the best draft for each such count.
import ./candidate {
  Candidate, all_reach, all_read, all_scored, covers, end_bars, offer_all, with_note,
}
import ./notation { Draft, Notation }
import ./performance { Performance }
import ./plan { Plan, Rival, follow, follow_all, follow_bars }
import ./reader { Reader }
import ./score { Score, Weight, total_cost }
import ./span { Span }

pub fn write(heard: Performance, weight: Weight) -> Notation {
  claim terminates
  claim result.hit_count == heard.hits.size
  claim result.bar_ticks == heard.meter * span.beat_ticks and result.bars.size == heard.bar_count
  claim is_best(heard, weight, result)

  var candidates: List<Candidate> = [Candidate { draft: Draft(heard.bar_ticks()), score: Score {} }]
  for bar in 0..heard.bar_count {
    invariant all_reach(heard, candidates, bar * heard.bar_ticks(), 0)
    invariant all_read(candidates, bar, reader.at(bar * heard.bar_ticks()))
    invariant every candidate in candidates { candidate.draft.notes.is_empty() }
    invariant all_scored(heard, weight, candidates)
    invariant every plan: Plan {
      covers(candidates, weight, follow_bars(heard, weight, plan, bar))
    }

    start = bar * heard.bar_ticks()
    groups = span.of_bar(start, heard.meter)
    for at, group in groups {
      invariant all_reach(heard, candidates, start, groups[..at].sum(done => done.ticks))
      invariant all_read(candidates, bar, reader.at(start + groups[..at].sum(done => done.ticks)))
      invariant all_scored(heard, weight, candidates)
      invariant every plan: Plan {
        covers(
          candidates,
          weight,
          follow_all(heard, weight, plan, follow_bars(heard, weight, plan, bar), groups[..at]),
        )
      }

      proof reader.plain_note_is_read(group)
      candidates = extend(heard, weight, candidates, group)
    }

    // The groups fill the bar.
    prove all_reach(heard, candidates, start, heard.bar_ticks())
    end_bars(edit candidates)
  }

  [winner] = candidates else panic("the last note places every hit, which leaves one candidate")
  winner.draft.finish()
}

// No other way to divide the bars scores better, and any with fewer triplets scores worse.
pub spec fn is_best(heard: Performance, weight: Weight, written: Notation) -> Bool {
  every plan: Plan {
    chosen = total_cost(heard, weight, written.all_notes())
    other = follow_bars(heard, weight, plan, heard.bar_count).cost
    chosen.combined <= other.combined
      and if other.triplets < chosen.triplets { chosen.combined < other.combined }
  }
}

// Returns the best ways to continue these candidates through a span.
fn extend(heard: Performance, weight: Weight, before: [Candidate], span: Span) -> List<Candidate> {
  decreases span.ticks
  claim if all_scored(heard, weight, before) { all_scored(heard, weight, result) }
  claim every plan: Plan, rival: Rival {
    if covers(before, weight, rival) {
      covers(result, weight, follow(heard, weight, plan, rival, span))
    }
  }

  claim every bar_start: Int {
    if all_reach(heard, before, bar_start, span.start - bar_start) {
      all_reach(heard, result, bar_start, span.start + span.ticks - bar_start)
    }
  }

  claim every bar: Size, so_far: Reader? {
    if all_read(before, bar, so_far) { all_read(result, bar, reader.after_one(so_far, span)) }
  } by {
    if span.can_divide(2) { reader.halves_read_as_one(so_far, span) }
    if span.can_divide(3) { reader.triplet_reads_as_one(so_far, span) }
  }

  var best = List<Candidate>()
  offer_all(edit best, with_note(heard, weight, before, span), weight)

  if span.can_divide(2) {
    first = extend(heard, weight, before, span.part(0, 2))
    second = extend(heard, weight, first, span.part(1, 2))
    offer_all(edit best, second, weight)
  }

  if span.can_divide(3) {
    first = extend(heard, weight, before, span.part(0, 3))
    second = extend(heard, weight, first, span.part(1, 3))
    third = extend(heard, weight, second, span.part(2, 3))
    offer_all(edit best, third, weight)
  }

  best
}
