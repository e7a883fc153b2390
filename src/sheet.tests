import ./fixed_grid
import ./helpers { on_beats, on_steady_beats, taps }
import ./recording { Hit }
import ./search

test "a bar shows its beats, triplets, rests, flams and pads" {
  heard = on_steady_beats(taps([0, 20, 400, 600]) + [Hit { time: 600_000, pad: "kick" }], 2)
  half = span.of_bar(0, 2)[0]
  var draft = notation.Draft(half.ticks)
  for index, count in [2, 0, 1] { draft.add(half.part(0, 2).part(index, 3), count) }
  draft.add(half.part(1, 2), 2)

  expect staff(heard, Bar { notes: draft.notes }, Settings { weight: 10 }) == """
    beat      1           2
    length  3[8   8r  8]  4
    kick      .   .   .   x
    snare     x2  .   x   x

    """
}

test "the summary's tempo is the average over all the bars" {
  heard = on_beats(taps([0, 600]), [0, 600_000, 1_000_000, 2_000_000], 1)
  expect summary(heard, 2) == "2 hits in 2 bars of 1/4, at about 120 beats a minute"
}

// Writes a take both ways, and prints its page.
pub fn printed_page(heard: Performance, settings: Settings) -> Text {
  searched = search.write(heard, settings.weight)
  text([Page { heard, snapped: fixed_grid.write(heard), searched }], settings)
}

// A row of lengths, without its label.
pub fn printed_columns(columns: [dots.Column]) -> Text { columns.map(length).join(" ") }

// Each version's rows of lengths, with | between bars.
pub fn printed_lengths(
  times: [Int],
  meter: Meter,
  weight: Weight = 10,
  has_dots: Bool = false,
) -> List<Text> {
  heard = on_steady_beats(taps(times), meter)
  sections = printed_page(heard, Settings { weight, has_dots }).split_text("\n== ").list()[1..3]
  sections.map(section => {
    rows = section.lines().filter(line => line.starts_with("length "))
    rows.map(line => line.words().list()[1..].join(" ")).join(" | ")
  })
}

test "a last bar that only one version needs is a rest in the other" {
  expect printed_lengths([0, 200, 400, 467, 533], 1)
    == ["16 16 16r 16 | 4", "3[8 8 3[16 16 16]] | 4r"]
  expect printed_lengths([0, 500], 1, 30) == ["8 16r 16 | 4r", "4 | 4"]
}

test "a last bar that neither version needs is left out" {
  expect printed_lengths([0, 450], 1) == ["8 16r 16", "8 16r 16"]
}

test milliseconds {
  0      => "0.0"
  49     => "0.0"
  50     => "0.1"
  99_960 => "100.0"
}

test signed_milliseconds {
  -50     => "-0.1"
  -49     => "0.0"
  49      => "0.0"
  50      => "+0.1"
  -12_350 => "-12.4"
}
