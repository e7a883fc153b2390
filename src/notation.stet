// Written music. Both versions are built through a Draft, which can't lose or repeat a hit, and
// can't end a bar that's too short or too long.
import ./span { Span }

// It holds the recording's hits first..end. If that's none, it's a rest.
pub data Note { span: Span, first: Size, end: Size }

pub data Bar { notes: List<Note> }

pub type Notation {
  pub readonly bars: List<Bar>,
  pub readonly bar_ticks: Size,
  pub readonly hit_count: Size,
}
  // Read from left to right, it has every hit once, in the recording's order.
  claim @bars.flat_map(bar => hits_in(bar.notes)) == range_list(0, @hit_count)
  claim every bar in @bars { ticks_in(bar.notes) == @bar_ticks }

pub spec fn Notation.all_notes(self) -> [Note] { @bars.flat_map(bar => bar.notes) }

pub spec fn hits_in(notes: [Note]) -> [Int] {
  notes.flat_map(note => range_list(note.first, note.end))
}

pub spec fn ticks_in(notes: [Note]) -> Int { notes.sum(note => note.span.ticks) }

// A linked list, so that copying a draft doesn't copy the bars that it has finished.
type Finished = nothing | after(Frozen<Finished>, Bar)

spec fn listed(finished: Finished) -> [Bar] {
  match finished {
    :nothing => []
    :after(earlier, bar) => listed(earlier) + [bar]
  }
}

// A notation that's being written, from left to right.
pub type Draft {
  pub readonly bar_ticks: Size,
  finished: Frozen<Finished>,
  pub readonly notes: List<Note> = [],  // those of the unfinished bar
  pub readonly hit_count: Size = 0,
}
  claim listed(@finished).flat_map(bar => hits_in(bar.notes)) + hits_in(@notes)
    == range_list(0, @hit_count)
  claim every bar in listed(@finished) { ticks_in(bar.notes) == @bar_ticks }

pub spec fn Draft.all_notes(self) -> [Note] {
  listed(@finished).flat_map(bar => bar.notes) + @notes
}

pub fn Draft.new(bar_ticks: Size) -> Draft {
  claim result.all_notes() == []

  Draft { bar_ticks, finished: Frozen.of(Finished.nothing) }
}

// Writes a note that holds the next `count` hits.
pub fn Draft.add(edit self, span: Span, count: Size) {
  claim @all_notes()
    == (old self).all_notes() + [Note { span, first: old @hit_count, end: @hit_count }]

  @notes.push(Note { span, first: @hit_count, end: @hit_count + count })
  @hit_count += count
}

pub fn Draft.end_bar(edit self) {
  proved require ticks_in(@notes) == @bar_ticks
  claim @all_notes() == (old self).all_notes()

  @finished = Frozen.of(Finished.after(@finished, Bar { notes: @notes }))
  @notes.clear()
}

pub fn Draft.finish(self) -> Notation {
  proved require @notes.is_empty()
  claim result.all_notes() == @all_notes()

  var bars = List<Bar>(), rest = @finished
  while rest is :after(earlier, bar) {
    invariant listed(rest) + bars.reversed() == listed(@finished)

    bars.push(bar)
    rest = earlier
  }

  bars.reverse()
  Notation { bars, bar_ticks: @bar_ticks, hit_count: @hit_count }
}
