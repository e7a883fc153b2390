test "notes take the hits in turn, across bar lines" {
  beat = span.of_bar(0, 1)[0]
  var draft = Draft(beat.ticks)
  draft.add(beat.part(0, 2), 2)
  draft.add(beat.part(1, 2), 0)
  draft.end_bar()
  draft.add(span.of_bar(beat.ticks, 1)[0], 1)
  draft.end_bar()

  [first, second] = draft.finish().bars else panic("expected two bars")
  expect first.notes.map(note => (note.first, note.end)) == [(0, 2), (2, 2)]
  expect second.notes.map(note => (note.first, note.end)) == [(2, 3)]
}

test "the bars of the longest recording don't overflow the stack" {
  var draft = Draft(span.beat_ticks)
  for bar in 0..1_000_000 {
    draft.add(span.of_bar(bar * span.beat_ticks, 1)[0], 1)
    draft.end_bar()
  }

  expect draft.finish().bars.size == 1_000_000
}
