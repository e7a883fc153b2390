import ./fixed_grid
import ./helpers { Pad, SmallMeter, SmallWeight, Strokes, on_steady_beats, played, taps }
import ./recording { Hit }
import ./search

test "a bar shows its beats, triplets, rests, flams and pads" {
  heard = on_steady_beats(taps([0, 20, 400, 600]) + [Hit { time: 600_000, pad: "kick" }], 2)
  half = span.of_bar(0, 2)[0]
  var draft = notation.Draft(half.ticks)
  for index, count in [2, 0, 1] { draft.add(half.part(0, 2).part(index, 3), count) }
  draft.add(half.part(1, 2), 2)

  expect staff(heard, Bar { notes: draft.notes }) == """
    beat      1           2
    length  3[8   8r  8]  4
    kick      .   .   .   x
    snare     x2  .   x   x

    """
}

test milliseconds {
  0      => "0.0"
  49     => "0.0"
  50     => "0.1"
  99_960 => "100.0"
}

// What a drummer would play from the printed page, at 600 ms to a beat.
data Reading { strokes: List<(Text, F64)> = [], triplets: Int = 0 }

fn sight_read(page: Str, meter: Meter) -> Reading {
  var reading = Reading {}, now = 0.0
  for index, bar in page.split_text("\n\n").filter(block => block.starts_with("bar ")) {
    rows = bar.lines().map(line => line.words().list())
    var starts = List<F64>(), nesting = 0
    for cell in rows[2][1..] {
      value = cell.replace("3[", "").replace("]", "").replace("r", "").to_float()
        else panic("{cell} isn't a length")
      starts.push(now)
      reading.triplets += cell.count("[")
      nesting += cell.count("[")
      now += 2400.0 / value * (2.0 / 3.0).powi(nesting)
      nesting -= cell.count("]")
    }

    expect nesting == 0 and (now - F64(600 * meter * (index + 1))).abs() < 1e-6
    for cells in rows[3..] {
      for column, head in cells[1..] {
        count = match head {
          "." => 0
          "x" => 1
          else => head[1..].to_int() else panic("{head} isn't a note")
        }

        reading.strokes.grow_by(count, (cells[0], starts[column]))
      }
    }
  }

  reading
}

test "the printed page has full bars and every hit, and earns its score" (
  strokes: Strokes,
  meter: SmallMeter,
  weight: SmallWeight,
) {
  hits = played(strokes)
  heard = on_steady_beats(hits, meter)
  for written in [fixed_grid.write(heard), search.write(heard, weight)] {
    reading =
      sight_read(text(heard, [Version { name: "any", method: "any", written }], weight), meter)

    // Pairing each pad's marks with its hits in order has to give the error that's reported.
    var error = 0.0
    for pad in Pad.all {
      marks = reading.strokes.filter(stroke => stroke.0 == pad.name)
      on_pad = hits.filter(hit => hit.pad == pad.name)
      expect marks.size == on_pad.size
      for index, hit in on_pad { error += (1000.0 * marks[index].1 - F64(hit.time)).abs() }
    }

    // The program rounds each written time down to a microsecond.
    reported = score.of(heard, written)
    expect (error - F64(reported.error)).abs() < F64(hits.size)
    expect reading.triplets == reported.triplets
  }
}
