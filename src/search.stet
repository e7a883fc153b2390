// The new version: the best-scoring way to divide every bar into nested twos and threes.
//
// A hit goes to the note that starts nearest to it, so one that's a little early belongs to the
// next span, even in the next bar. Spans therefore can't be chosen one at a time. But all that a
// draft passes on to later spans is how many hits it has placed, so the search goes from left to
// right and keeps just the best draft for each such count.
import ./notation { Draft, Notation, Note }
import ./performance { Performance }
import ./score { Score, Weight }
import ./span { Span }

data Candidate { draft: Draft, score: Score }

pub fn write(heard: Performance, weight: Weight) -> Notation {
  var candidates: List<Candidate> = [Candidate { draft: Draft(heard.bar_ticks()), score: Score {} }]
  for bar in 0..heard.bar_count {
    for group in span.of_bar(bar * heard.bar_ticks(), heard.meter) {
      candidates = extend(heard, weight, candidates, group)
    }

    for edit candidate in candidates { candidate.draft.end_bar() }
  }

  [winner] = candidates else panic("the last note places every hit, which leaves one candidate")
  winner.draft.finish()
}

// Returns the best ways to continue these candidates through a span.
fn extend(heard: Performance, weight: Weight, before: [Candidate], span: Span) -> List<Candidate> {
  var best = List<Candidate>()
  for candidate in before { offer(edit best, candidate.with_note(heard, span), weight) }

  for parts in 2..=3 {
    if not span.can_divide(parts) { continue }
    var divided = extend(heard, weight, before, span.part(0, parts))
    for index in 1..parts {
      divided = extend(heard, weight, divided, span.part(index, parts))
    }

    for candidate in take divided { offer(edit best, candidate, weight) }
  }

  best
}

fn Candidate.with_note(self, heard: Performance, span: Span) -> Candidate {
  first = @draft.hit_count
  count = count_nearest(heard, first, span)
  var draft = @draft
  draft.add(span, count)
  Candidate {
    draft,
    score: @score.plus(score.of_note(heard, Note { span, first, end: first + count })),
  }
}

// Counts the hits from `first` on that are nearer to the span's start than to the next note's.
fn count_nearest(heard: Performance, first: Size, span: Span) -> Size {
  waiting = heard.hits[first..]
  is_last_note = span.end() == heard.bar_count * heard.bar_ticks()
  if is_last_note { return waiting.size }

  twice_middle = heard.time_at(span.start) + heard.time_at(span.end())
  waiting.find_where(hit => 2 * hit.time >= twice_middle) else waiting.size
}

// Keeps the candidate, unless one that has placed the same hits is at least as good.
fn offer(edit best: List<Candidate>, take candidate: Candidate, weight: Weight) {
  match best.find_where(kept => kept.draft.hit_count == candidate.draft.hit_count) {
    some(at) => if rank(candidate.score, weight) < rank(best[at].score, weight) {
      best[at] = candidate
    }
    none => best.push(candidate)
  }
}

// A tie goes to fewer triplets, so a triplet is only kept if it improves the combined score.
fn rank(score: Score, weight: Weight) -> (Int, Int) { (score.combined(weight), score.triplets) }
