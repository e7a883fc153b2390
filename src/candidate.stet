// The partly written notations that the search is still considering.
import ./notation { Draft, Note, ticks_in }
import ./performance { Performance, spare_bar_follows_hits }
import ./plan { Rival, end_of_nearest }
import ./reader { Reader }
import ./score { Score, Weight, total_cost }
import ./span { Span }

pub data Candidate { draft: Draft, score: Score }

// Continues each candidate by writing the whole span as one note or rest.
pub fn with_note(
  heard: Performance,
  weight: Weight,
  before: [Candidate],
  span: Span,
) -> List<Candidate> {
  claim if all_scored(heard, weight, before) { all_scored(heard, weight, result) }
  claim every rival: Rival {
    if covers(before, weight, rival) {
      covers(result, weight, rival.with_note(heard, weight, span))
    }
  }

  claim every bar_start: Int {
    if all_reach(heard, before, bar_start, span.start - bar_start) {
      all_reach(heard, result, bar_start, span.start + span.ticks - bar_start)
    }
  }

  claim every bar: Size, so_far: Reader? {
    if all_read(before, bar, so_far) { all_read(result, bar, reader.after_one(so_far, span)) }
  }

  before.map(candidate => candidate.with_note(heard, span))
}

fn Candidate.with_note(self, heard: Performance, span: Span) -> Candidate {
  claim every weight: Weight {
    result.as_rival(weight) == @as_rival(weight).with_note(heard, weight, span)
  }

  claim every weight: Weight {
    if @is_scored(heard, weight) { result.is_scored(heard, weight) }
  }

  first = @draft.hit_count
  count = count_nearest(heard, first, span)
  var draft = @draft
  draft.add(span, count)
  Candidate {
    draft,
    score: @score.plus(score.of_note(heard, Note { span, first, end: first + count })),
  }
}

// Counts the hits from `first` on that are nearer to the span's start than to the next note's.
fn count_nearest(heard: Performance, first: Size, span: Span) -> Size {
  claim first + result == end_of_nearest(heard, first, span)
  claim if span.end() == heard.end_tick() and span.ticks <= heard.bar_ticks() {
    first + result == heard.hits.size
  } by {
    spare_bar_follows_hits(heard, span.start)
    spare_bar_follows_hits(heard, span.end())
  }

  waiting = heard.hits[first..]
  twice_middle = heard.time_at(span.start) + heard.time_at(span.end())
  waiting.find_where(hit => 2 * hit.time >= twice_middle) else waiting.size
}

pub fn end_bars(edit candidates: List<Candidate>) {
  proved require every candidate in candidates { candidate.draft.is_at_bar_line() }
  claim candidates.size == old candidates.size
  claim every at, candidate in candidates {
    was = (old candidates)[at]
    candidate.score == was.score
      and candidate.draft.bar_ticks == was.draft.bar_ticks
      and candidate.draft.hit_count == was.draft.hit_count
      and candidate.draft.all_notes() == was.draft.all_notes()
      and candidate.draft.finished_count() == was.draft.finished_count() + 1
      and candidate.draft.notes.is_empty()
  }

  for edit candidate in candidates { candidate.draft.end_bar() }
}

pub fn offer_all(edit best: List<Candidate>, take offers: List<Candidate>, weight: Weight) {
  claim every kept in best { (old best).has(kept) or (old offers).has(kept) }
  claim every rival: Rival {
    if covers(old best, weight, rival) or covers(old offers, weight, rival) {
      covers(best, weight, rival)
    }
  }

  for candidate in take offers { offer(edit best, candidate, weight) }
}

// Keeps the candidate, unless one that has placed the same hits is at least as good.
fn offer(edit best: List<Candidate>, take candidate: Candidate, weight: Weight) {
  claim every kept in best { (old best).has(kept) or kept == old candidate }
  claim every rival: Rival {
    if covers(old best, weight, rival) or (old candidate).as_rival(weight).matches(rival) {
      covers(best, weight, rival)
    }
  }

  match best.find_where(kept => kept.draft.hit_count == candidate.draft.hit_count) {
    some(at) => if rank(candidate.score, weight) < rank(best[at].score, weight) {
      best[at] = candidate
    }
    none => best.push(candidate)
  }
}

// A tie goes to fewer triplets, so a triplet is only kept if it improves the combined score.
fn rank(score: Score, weight: Weight) -> (Int, Int) { (score.combined(weight), score.triplets) }

// Each candidate has written just `ticks` of its bar, and if that's the very end, has placed every
// hit.
pub spec fn all_reach(
  heard: Performance,
  candidates: [Candidate],
  bar_start: Int,
  ticks: Int,
) -> Bool {
  is_end = ticks == heard.bar_ticks() and bar_start + ticks == heard.end_tick()
  every candidate in candidates {
    draft = candidate.draft
    draft.bar_ticks == heard.bar_ticks()
      and ticks_in(draft.notes) == ticks
      and (not is_end or draft.hit_count == heard.hits.size)
  }
}

// Each candidate is in this bar, and what it has written there leaves a reader in the same place.
pub spec fn all_read(candidates: [Candidate], bar: Int, so_far: Reader?) -> Bool {
  every candidate in candidates {
    candidate.draft.finished_count() == bar and candidate.draft.reading() == so_far
  }
}

spec fn Candidate.as_rival(self, weight: Weight) -> Rival {
  Rival { hit_count: @draft.hit_count, cost: @score.cost(weight) }
}

// Some candidate has placed the same hits as the rival, at no greater cost.
pub spec fn covers(candidates: [Candidate], weight: Weight, rival: Rival) -> Bool {
  any candidate in candidates { candidate.as_rival(weight).matches(rival) }
}

spec fn Candidate.is_scored(self, heard: Performance, weight: Weight) -> Bool {
  @score.cost(weight) == total_cost(heard, weight, @draft.all_notes())
}

// Each candidate's running score is the score of what it has written.
pub spec fn all_scored(heard: Performance, weight: Weight, candidates: [Candidate]) -> Bool {
  every candidate in candidates { candidate.is_scored(heard, weight) }
}
