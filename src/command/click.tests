// Playing to a metronome, with --click and --downbeat.
import server/scenarios { CommandResult, run_command }
import /src/main { with_tool }
import ./lines { line }
import ./pages { joined_takes, twin_page }

test "with a click, one sloppy first hit doesn't shift the others" with scenarios {
  page = """
    10 hits in 2 bars of 4/4, to a click of 150 beats a minute

    == old: snapped to quarters of a beat ==

    bar 1, score 297.0
    beat    1     2     3                4
    length  8  8  8  8  16  16  16r  16  4
    kick    x  .  x  .  x   .   .    .   x
    snare   .  x  .  x  .   x   .    x   .

    bar 2, score 64.0
    beat    1  2  3
    length  4  4  2r
    kick    x  .  .
    snare   .  x  .

    == new: divided into twos and threes ==

    bar 1, score 225.0
    beat    1     2       3         4
    length  8  8  8  8  3[8  8  8]  4
    kick    x  .  x  .    x  .  .   x
    snare   .  x  .  x    .  x  x   .

    bar 2, score 64.0
    beat    1  2  3
    length  4  4  2r
    kick    x  .  .
    snare   .  x  .

    == score: error in ms + 10 * clutter, and lower is better ==

         error  clutter  triplets  score
    old  121.0       24         0  361.0
    new   59.0       23         1  289.0

    """

  with_tool(() => {
    input = "0.970 kick\n1.204 snare\n1.406 kick\n1.598 snare\n1.810 kick\n1.935 snare\n"
      + "2.068 snare\n2.202 kick\n2.608 kick\n3.004 snare\n"
    expect run_command("--click 150", input: input) == CommandResult { stdout: page }
  })
}

// The hits, early and late of the timing table, for 64 eighths at 100 that are exact but for the
// first.
fn marks_after_slip(early_ms: Int, options: Str) -> Text {
  lines = List.filled_by(63, at => line(1_300_000 + at * 300_000, "hat"))
  input = line(1_000_000 - 1000 * early_ms, "hat") + lines.join("")
  rows = run_command("--click 100 --timing 10 {options}", input: input).stdout.lines()
  rows[rows.size - 1].words().list()[2..5].join(" ")
}

test "a first hit over an eighth of a beat out shifts the others, unless --downbeat is given"
    with scenarios {
  with_tool(() => {
    expect marks_after_slip(74, "") == "64 1 0"
    expect marks_after_slip(80, "") == "64 63 0"
    expect marks_after_slip(-80, "") == "64 0 63"
    expect marks_after_slip(80, "--downbeat 1") == "64 1 0"
  })
}

test "exact 32nds to a click start on beat one" with scenarios {
  page = """
    8 hits in 1 bar of 4/4, to a click of 60 beats a minute

    == old: snapped to quarters of a beat ==

    bar 1, score 710.0
    beat    1               2  3
    length  16  16  16  16  4  2r
    snare   x   x2  x2  x2  x  .

    == new: divided into twos and threes ==

    bar 1, score 280.0
    beat    1                               2   3
    length  32  32  32  32  32  32  32  32  4r  2r
    snare   x   x   x   x   x   x   x   x   .   .

    == score: error in ms + 10 * clutter, and lower is better ==

         error  clutter  triplets  score
    old  500.0       21         0  710.0
    new    0.0       28         0  280.0

    """

  lines = List.filled_by(8, at => line(at * 125_000, "snare"))
  with_tool(() => {
    expect run_command("--click 60", input: lines.join("")) == CommandResult { stdout: page }
  })
}

test "a click's beats are counted exactly through a pickup and a long rest" with scenarios {
  bars = """
    bar 1, score 82.7
    beat    1   3
    length  2r  8r  16r  16
    snare   .   .   .    x

    bar 2, score 66.4
    beat    1  2  3
    length  4  4  4r
    kick    x  .  .
    snare   .  x  .

    bar 3, score 40.0
    beat    1   3
    length  2r  4r

    bar 4, score 40.0
    beat    1   3
    length  2r  4r

    bar 5, score 80.7
    beat    1   2      3
    length  4r  8r  8  4
    kick    .   .   .  x
    snare   .   .   x  .
    """
  page =
    twin_page("5 hits in 5 bars of 3/4, to a click of 92.5 beats a minute", 30, bars, error_ms: 9.7)

  with_tool(() => {
    input = "4.840 snare\n5.000 kick\n5.655 snare\n11.815 snare\n12.140 kick\n"
    expect run_command("--click 92.50 --pickup 1 --meter 3", input: input)
      == CommandResult { stdout: page }
  })
}

test "one --downbeat holds for the takes before it and after it" with scenarios {
  first_bars = """
    bar 1, score 60.0
    beat    1   2
    length  4r  8r  8
    snare   .   .   x

    bar 2, score 50.0
    beat    1  2
    length  4  4
    kick    x  .
    snare   .  x
    """
  first = twin_page(
    "3 hits in 2 bars of 2/4, to a click of 120 beats a minute",
    10,
    first_bars,
    error_ms: 10.0,
  )
  second_bars = """
    bar 1, score 102.5
    beat    1  2
    length  4  4
    kick    x  .
    snare   .  x
    """
  second = twin_page(
    "2 hits in 1 bar of 2/4, to a click of 120 beats a minute",
    4,
    second_bars,
    error_ms: 62.5,
  )
  third = """
    2 hits in 2 bars of 2/4, to a click of 120 beats a minute

    == old: snapped to quarters of a beat ==

    bar 1, score 142.0
    beat    1   2
    length  4r  8r  16r  16
    kick    .   .   .    x

    bar 2, score 40.0
    beat    1   2
    length  4r  4
    snare   .   x

    == new: divided into twos and threes ==

    bar 1, score 20.0
    beat    1
    length  2r

    bar 2, score 103.0
    beat    1  2
    length  4  4
    kick    x  .
    snare   .  x

    == score: error in ms + 10 * clutter, and lower is better ==

         error  clutter  triplets  score
    old   62.0       12         0  182.0
    new   63.0        6         0  123.0

    """

  with_tool(() => {
    input = "107.750 snare\n108.010 kick\n108.500 snare\n131.9375 kick\n132.500 snare\n"
      + "145.937 kick\n146.500 snare\n"
    expect run_command("--click 120 --downbeat 120 --meter 2", input: input)
      == CommandResult { stdout: joined_takes([first, second, third]) }
  })
}

test "a downbeat may be as far from the hits as two times can be" with scenarios {
  // At this tempo, 6,000 seconds are just 9,251 bars.
  (downbeat, second) = each(("-9e12", "9000000000000"), ("9e12", "-9000000000000"), ("-6000", "0"))
  with_tool(() => {
    options = "--click 92.51 --meter 1 --downbeat"
    near = run_command("{options} 0", input: "0 kick\n")
    expect near.stdout.ends_with("new    0.0        2         0   20.0\n")
    expect run_command("{options} {downbeat}", input: "{second} kick\n") == near
  })
}

test "without --downbeat, flams' grace notes place it, so the main strokes are late"
    with scenarios {
  page = """
    4 hits in 1 bar of 2/4, to a click of 100 beats a minute

    == old: snapped to quarters of a beat ==

    bar 1, score 160.0
    beat    1   2
    length  4   4
    snare   x2  x2

    == new: divided into twos and threes ==

    bar 1, score 160.0
    beat    1    2
    length  4    4
    snare   x2+  x2+

    == score: error in ms + 10 * clutter, and lower is better ==

         error  clutter  triplets  score
    old   60.0       10         0  160.0
    new   60.0       10         0  160.0

    == timing in ms: - is early and + is late ==

              hits  early  late  average  error  worst  bar
    snare        4      0     2    +15.0   60.0  +30.0    1
    all pads     4      0     2    +15.0   60.0  +30.0    1

    """

  with_tool(() => {
    input = "0.97 snare\n1 snare\n1.57 snare\n1.6 snare\n"
    expect run_command("--click 100 --meter 2 --timing 10", input: input)
      == CommandResult { stdout: page }
  })
}
