// Every notation that the search could have chosen, and what each would cost. Only claims use this.
import ./performance { Performance }
import ./score { Cost, Weight, note_cost }
import ./span { Span, beat_ticks, slot_ticks }

// Which spans to divide, and into how many parts. Any other span is one note or rest.
pub type Plan =
  | listed(Map<Span, span.Parts>)
  | snapped  // the old version's, which halves each span that has a hit's slot inside it

pub spec fn parts_in(heard: Performance, plan: Plan, span: Span) -> Int {
  match plan {
    :listed(divisions) => if divisions.get(span) is some(parts) { parts } else { 1 }
    :snapped => {
      is_split = any slot in heard.slots {
        span.start < slot * slot_ticks < span.start + span.ticks
      }

      if is_split { 2 } else { 1 }
    }
  }
}

// How many hits a plan has placed so far, and at what cost.
pub spec data Rival { hit_count: Int, cost: Cost }

spec fn is_no_worse(cost: Cost, other: Cost) -> Bool {
  cost.combined < other.combined
    or (cost.combined == other.combined and cost.triplets <= other.triplets)
}

pub spec fn Rival.matches(self, other: Rival) -> Bool {
  @hit_count == other.hit_count and is_no_worse(@cost, other.cost)
}

// A note holds the hits up to the first that's as near to the next note, even if that would
// begin another bar.
pub spec fn end_of_nearest(heard: Performance, first: Int, span: Span) -> Int {
  opaque
  end = span.start + span.ticks
  if not (0 <= first <= heard.hits.size) { return heard.hits.size }

  next = heard.hits[first..].find_where(
    hit => hit.time - heard.exact_time_at(span.start) >= heard.exact_time_at(end) - hit.time
  )
  if next is some(count) { first + count } else { heard.hits.size }
}

pub spec fn Rival.with_note(self, heard: Performance, weight: Weight, span: Span) -> Rival {
  end = end_of_nearest(heard, @hit_count, span)
  combined = @cost.combined + note_cost(heard, weight, span, @hit_count, end)
  Rival { hit_count: end, cost: Cost { combined, triplets: @cost.triplets + span.opens } }
}

// No part may be shorter than a 64th note. This doesn't ask `can_divide`, so that a division which
// the search lost would still count against it.
spec fn is_long_enough(span: Span, parts: Int) -> Bool { 16 * span.ticks >= parts * beat_ticks }

pub spec fn follow(
  heard: Performance,
  weight: Weight,
  plan: Plan,
  rival: Rival,
  span: Span,
) -> Rival {
  decreases span.ticks

  if parts_in(heard, plan, span) == 2 and is_long_enough(span, 2) {
    first = follow(heard, weight, plan, rival, span.part(0, 2))
    follow(heard, weight, plan, first, span.part(1, 2))
  } else if parts_in(heard, plan, span) == 3 and is_long_enough(span, 3) {
    first = follow(heard, weight, plan, rival, span.part(0, 3))
    second = follow(heard, weight, plan, first, span.part(1, 3))
    follow(heard, weight, plan, second, span.part(2, 3))
  } else {
    rival.with_note(heard, weight, span)
  }
}

pub spec fn follow_all(
  heard: Performance,
  weight: Weight,
  plan: Plan,
  rival: Rival,
  spans: [Span],
) -> Rival {
  last = spans.last() else return rival
  follow(heard, weight, plan, follow_all(heard, weight, plan, rival, spans[..spans.size - 1]), last)
}

// Follows the plan through the first `count` bars.
pub spec fn follow_bars(heard: Performance, weight: Weight, plan: Plan, count: Int) -> Rival {
  if count <= 0 or count * heard.bar_ticks() > span.max_tick {
    return Rival { hit_count: 0, cost: Cost { combined: 0, triplets: 0 } }
  }

  groups = span.of_bar((count - 1) * heard.bar_ticks(), heard.meter)
  follow_all(heard, weight, plan, follow_bars(heard, weight, plan, count - 1), groups)
}
