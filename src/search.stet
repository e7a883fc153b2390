// The new version: the best-scoring way to divide every bar into nested twos and threes.
//
// A hit goes to the note that starts nearest to it, so one that's a little early belongs to the
// next span, even in the next bar. Spans therefore can't be chosen one at a time. But all that a
// draft passes on to later spans is how many hits it has placed, so the search goes from left to
// right and keeps just the best draft for each such count.
import ./notation { Draft, Notation, Note, ticks_in }
import ./performance { Performance }
import ./score { Score, Weight }
import ./span { Span }

data Candidate { draft: Draft, score: Score }

pub fn write(heard: Performance, weight: Weight) -> Notation {
  claim result.hit_count == heard.hits.size
  claim result.bar_ticks == heard.meter * span.beat_ticks

  var candidates: List<Candidate> = [Candidate { draft: Draft(heard.bar_ticks()), score: Score {} }]
  for bar in 0..heard.bar_count {
    invariant all_reach(heard, candidates, bar * heard.bar_ticks(), 0)
    invariant every candidate in candidates { candidate.draft.notes.is_empty() }

    start = bar * heard.bar_ticks()
    groups = span.of_bar(start, heard.meter)
    for at, group in groups {
      invariant all_reach(heard, candidates, start, groups[..at].sum(done => done.ticks))

      candidates = extend(heard, weight, candidates, group)
    }

    for edit candidate in candidates { candidate.draft.end_bar() }
  }

  [winner] = candidates else panic("the last note places every hit, which leaves one candidate")
  winner.draft.finish()
}

// Returns the best ways to continue these candidates through a span.
fn extend(heard: Performance, weight: Weight, before: [Candidate], span: Span) -> List<Candidate> {
  claim every bar_start: Int {
    if all_reach(heard, before, bar_start, span.start - bar_start) {
      all_reach(heard, result, bar_start, span.start + span.ticks - bar_start)
    }
  }

  var best = List<Candidate>()
  for candidate in before { offer(edit best, candidate.with_note(heard, span), weight) }

  if span.can_divide(2) {
    first = extend(heard, weight, before, span.part(0, 2))
    second = extend(heard, weight, first, span.part(1, 2))
    for candidate in take second { offer(edit best, candidate, weight) }
  }

  if span.can_divide(3) {
    first = extend(heard, weight, before, span.part(0, 3))
    second = extend(heard, weight, first, span.part(1, 3))
    third = extend(heard, weight, second, span.part(2, 3))
    for candidate in take third { offer(edit best, candidate, weight) }
  }

  best
}

fn Candidate.with_note(self, heard: Performance, span: Span) -> Candidate {
  first = @draft.hit_count
  count = count_nearest(heard, first, span)
  var draft = @draft
  draft.add(span, count)
  Candidate {
    draft,
    score: @score.plus(score.of_note(heard, Note { span, first, end: first + count })),
  }
}

// Counts the hits from `first` on that are nearer to the span's start than to the next note's.
fn count_nearest(heard: Performance, first: Size, span: Span) -> Size {
  waiting = heard.hits[first..]
  is_last_note = span.end() == heard.bar_count * heard.bar_ticks()
  if is_last_note { return waiting.size }

  twice_middle = heard.time_at(span.start) + heard.time_at(span.end())
  waiting.find_where(hit => 2 * hit.time >= twice_middle) else waiting.size
}

// Keeps the candidate, unless one that has placed the same hits is at least as good.
fn offer(edit best: List<Candidate>, take candidate: Candidate, weight: Weight) {
  match best.find_where(kept => kept.draft.hit_count == candidate.draft.hit_count) {
    some(at) => if rank(candidate.score, weight) < rank(best[at].score, weight) {
      best[at] = candidate
    }
    none => best.push(candidate)
  }
}

// A tie goes to fewer triplets, so a triplet is only kept if it improves the combined score.
fn rank(score: Score, weight: Weight) -> (Int, Int) { (score.combined(weight), score.triplets) }

// Each candidate has written just `ticks` of its bar, and if that's the very end, has placed every
// hit.
spec fn all_reach(heard: Performance, candidates: [Candidate], bar_start: Int, ticks: Int) -> Bool {
  is_end = bar_start + ticks == heard.bar_count * heard.bar_ticks()
  every candidate in candidates {
    draft = candidate.draft
    draft.bar_ticks == heard.bar_ticks()
      and ticks_in(draft.notes) == ticks
      and (not is_end or draft.hit_count == heard.hits.size)
  }
}
