import server/scenarios { CommandResult, run_command }
import ./command/lines { line }
import ./command/pages { joined_takes, twin_page }

const triplet = "0 snare\n0.2 snare\n0.4 snare\n0.6 snare\n0.6 kick\n"

// The tests of each option, of takes and of refusals are in command/, and all run inside this.
pub fn with_tool(scene: fn()) {
  scenarios.run(main, autostart: false, files: [("triplet.txt", triplet)], scene)
}

pub const triplet_sheet = """
  5 hits in 1 bar of 2/4, at about 100 beats a minute

  == old: snapped to quarters of a beat ==

  bar 1, score 200.0
  beat    1                2
  length  16  16  16r  16  4
  kick    .   .   .    .   x
  snare   x   x   .    x   x

  == new: divided into twos and threes ==

  bar 1, score 90.0
  beat      1         2
  length  3[8  8  8]  4
  kick      .  .  .   x
  snare     x  x  x   x

  == score: error in ms + 10 * clutter, and lower is better ==

       error  clutter  triplets  score
  old  100.0       10         0  200.0
  new    0.0        9         1   90.0

  """

test "a recording is read from a file or from standard input" with scenarios {
  with_tool(() => {
    expect run_command("--meter 2 triplet.txt") == CommandResult { stdout: triplet_sheet }
    expect run_command("--meter 2", input: triplet).stdout == triplet_sheet
    expect run_command("--meter 2 -", input: "\u{feff}{triplet}").stdout == triplet_sheet
  })
}

// The new version's bar and the table of scores, for a second hit that's 20 ms before a triplet's
// last note and 80 ms after an eighth.
fn swung_page(clutter: Int) -> Text {
  page = run_command("--meter 1 --bpm 100 --clutter {clutter}", input: "0 hat\n0.38 hat").stdout
  page.split_text("\n\n").list()[4..].join("\n\n")
}

test "--clutter decides whether a triplet is worth writing, and prices the scores" with scenarios {
  with_tool(() => {
    expect swung_page(19) == """
      bar 1, score 153.0
      beat      1
      length  3[8  8r  8]
      hat       x  .   x

      == score: error in ms + 19 * clutter, and lower is better ==

           error  clutter  triplets  score
      old   70.0        6         0  184.0
      new   20.0        7         1  153.0

      """

    // The triplet would only tie.
    expect swung_page(20) == """
      bar 1, score 160.0
      beat    1
      length  8  8
      hat     x  x

      == score: error in ms + 20 * clutter, and lower is better ==

           error  clutter  triplets  score
      old   70.0        6         0  190.0
      new   80.0        4         0  160.0

      """
  })
}

test "--clutter may be anything from 0 to 10,000" with scenarios {
  with_tool(() => {
    expect swung_page(0).starts_with("bar 1, score 5.0\n")  // a 32nd note at 375 ms

    // The hit is moved to the next beat.
    expect swung_page(10_000).ends_with("new  220.0        4         0  40220.0\n")
    expect run_command("--clutter 10001 triplet.txt").exit_code == 2
  })
}

test "a closing crash that's a little early is written on the downbeat" with scenarios {
  with_tool(() => {
    // The crash is due at 1.5 seconds.
    ending = "0 snare\n0.375 snare\n0.75 snare\n1.125 snare\n1.45 crash"
    page = run_command("--bpm 160", input: ending).stdout
    expect page.cut_text("twos and threes ==\n\n").1 == """
      bar 1, score 80.0
      beat    1  2  3  4
      length  4  4  4  4
      snare   x  x  x  x

      bar 2, score 70.0
      beat    1
      length  1
      crash   x

      == score: error in ms + 10 * clutter, and lower is better ==

           error  clutter  triplets  score
      old   43.8       14         0  183.8
      new   50.0       10         0  150.0

      """
  })
}

test "with a click, one sloppy first hit doesn't shift the others" with scenarios {
  page = """
    10 hits in 2 bars of 4/4, to a click of 150 beats a minute

    == old: snapped to quarters of a beat ==

    bar 1, score 297.0
    beat    1     2     3                4
    length  8  8  8  8  16  16  16r  16  4
    kick    x  .  x  .  x   .   .    .   x
    snare   .  x  .  x  .   x   .    x   .

    bar 2, score 64.0
    beat    1  2  3
    length  4  4  2r
    kick    x  .  .
    snare   .  x  .

    == new: divided into twos and threes ==

    bar 1, score 225.0
    beat    1     2       3         4
    length  8  8  8  8  3[8  8  8]  4
    kick    x  .  x  .    x  .  .   x
    snare   .  x  .  x    .  x  x   .

    bar 2, score 64.0
    beat    1  2  3
    length  4  4  2r
    kick    x  .  .
    snare   .  x  .

    == score: error in ms + 10 * clutter, and lower is better ==

         error  clutter  triplets  score
    old  121.0       24         0  361.0
    new   59.0       23         1  289.0

    """

  with_tool(() => {
    input = "0.970 kick\n1.204 snare\n1.406 kick\n1.598 snare\n1.810 kick\n1.935 snare\n"
      + "2.068 snare\n2.202 kick\n2.608 kick\n3.004 snare\n"
    expect run_command("--click 150", input: input) == CommandResult { stdout: page }
  })
}

// The hits, early and late of the timing table, for 64 eighths at 100 that are exact but for the
// first.
fn marks_after_slip(early_ms: Int, options: Str) -> Text {
  lines = List.filled_by(63, at => line(1_300_000 + at * 300_000, "hat"))
  input = line(1_000_000 - 1000 * early_ms, "hat") + lines.join("")
  rows = run_command("--click 100 --timing 10 {options}", input: input).stdout.lines()
  rows[rows.size - 1].words().list()[2..5].join(" ")
}

test "a first hit that's over an eighth of a beat out does, unless --downbeat is given"
    with scenarios {
  with_tool(() => {
    expect marks_after_slip(74, "") == "64 1 0"
    expect marks_after_slip(80, "") == "64 63 0"
    expect marks_after_slip(-80, "") == "64 0 63"
    expect marks_after_slip(80, "--downbeat 1") == "64 1 0"
  })
}

test "exact 32nds to a click start on beat one" with scenarios {
  page = """
    8 hits in 1 bar of 4/4, to a click of 60 beats a minute

    == old: snapped to quarters of a beat ==

    bar 1, score 710.0
    beat    1               2  3
    length  16  16  16  16  4  2r
    snare   x   x2  x2  x2  x  .

    == new: divided into twos and threes ==

    bar 1, score 280.0
    beat    1                               2   3
    length  32  32  32  32  32  32  32  32  4r  2r
    snare   x   x   x   x   x   x   x   x   .   .

    == score: error in ms + 10 * clutter, and lower is better ==

         error  clutter  triplets  score
    old  500.0       21         0  710.0
    new    0.0       28         0  280.0

    """

  lines = List.filled_by(8, at => line(at * 125_000, "snare"))
  with_tool(() => {
    expect run_command("--click 60", input: lines.join("")) == CommandResult { stdout: page }
  })
}

test "a click's beats are counted exactly through a pickup and a long rest" with scenarios {
  bars = """
    bar 1, score 82.7
    beat    1   3
    length  2r  8r  16r  16
    snare   .   .   .    x

    bar 2, score 66.4
    beat    1  2  3
    length  4  4  4r
    kick    x  .  .
    snare   .  x  .

    bar 3, score 40.0
    beat    1   3
    length  2r  4r

    bar 4, score 40.0
    beat    1   3
    length  2r  4r

    bar 5, score 80.7
    beat    1   2      3
    length  4r  8r  8  4
    kick    .   .   .  x
    snare   .   .   x  .
    """
  page =
    twin_page("5 hits in 5 bars of 3/4, to a click of 92.5 beats a minute", 30, bars, error_ms: 9.7)

  with_tool(() => {
    input = "4.840 snare\n5.000 kick\n5.655 snare\n11.815 snare\n12.140 kick\n"
    expect run_command("--click 92.50 --pickup 1 --meter 3", input: input)
      == CommandResult { stdout: page }
  })
}

test "one --downbeat holds for the takes before it and after it" with scenarios {
  first_bars = """
    bar 1, score 60.0
    beat    1   2
    length  4r  8r  8
    snare   .   .   x

    bar 2, score 50.0
    beat    1  2
    length  4  4
    kick    x  .
    snare   .  x
    """
  first = twin_page(
    "3 hits in 2 bars of 2/4, to a click of 120 beats a minute",
    10,
    first_bars,
    error_ms: 10.0,
  )
  second_bars = """
    bar 1, score 102.5
    beat    1  2
    length  4  4
    kick    x  .
    snare   .  x
    """
  second = twin_page(
    "2 hits in 1 bar of 2/4, to a click of 120 beats a minute",
    4,
    second_bars,
    error_ms: 62.5,
  )
  third = """
    2 hits in 2 bars of 2/4, to a click of 120 beats a minute

    == old: snapped to quarters of a beat ==

    bar 1, score 142.0
    beat    1   2
    length  4r  8r  16r  16
    kick    .   .   .    x

    bar 2, score 40.0
    beat    1   2
    length  4r  4
    snare   .   x

    == new: divided into twos and threes ==

    bar 1, score 20.0
    beat    1
    length  2r

    bar 2, score 103.0
    beat    1  2
    length  4  4
    kick    x  .
    snare   .  x

    == score: error in ms + 10 * clutter, and lower is better ==

         error  clutter  triplets  score
    old   62.0       12         0  182.0
    new   63.0        6         0  123.0

    """

  with_tool(() => {
    input = "107.750 snare\n108.010 kick\n108.500 snare\n131.9375 kick\n132.500 snare\n"
      + "145.937 kick\n146.500 snare\n"
    expect run_command("--click 120 --downbeat 120 --meter 2", input: input)
      == CommandResult { stdout: joined_takes([first, second, third]) }
  })
}

test "a downbeat may be as far from the hits as two times can be" with scenarios {
  // At this tempo, 6,000 seconds are just 9,251 bars.
  (downbeat, second) = each(("-9e12", "9000000000000"), ("9e12", "-9000000000000"), ("-6000", "0"))
  with_tool(() => {
    options = "--click 92.51 --meter 1 --downbeat"
    near = run_command("{options} 0", input: "0 kick\n")
    expect near.stdout.ends_with("new    0.0        2         0   20.0\n")
    expect run_command("{options} {downbeat}", input: "{second} kick\n") == near
  })
}

test "--timing signs the new version's hits, in time order within a cell" with scenarios {
  with_tool(() => {
    input = "0.525 snare\n0.5 snare\n0.475 snare\n0.02 hat\n-0.020001 kick\n"
    page = run_command("--click 120 --downbeat 0 --meter 2 --timing 20", input: input).stdout
    blocks = page.split_text("\n\n").list()
    expect blocks[2].ends_with("hat     x  .\nkick    x  .\nsnare   .  x3")
    expect blocks[4].ends_with("hat     x   .\nkick    x-  .\nsnare   .   x3-+")
  })
}

test "the timing table has a row for each pad, and one for them all" with scenarios {
  page = """
    13 hits in 2 bars of 4/4, to a click of 120 beats a minute

    == old: snapped to quarters of a beat ==

    bar 1, score 447.0
    beat    1     2      3          4
    length  8  8  8   8  16  16  8  4
    hat     x  x  x   x  x   .   .  .
    kick    x  .  .   .  x   .   .  .
    snare   .  .  x2  .  .   x   x  x

    bar 2, score 50.0
    beat    1
    length  1
    kick    x

    == new: divided into twos and threes ==

    bar 1, score 376.7
    beat    1     2          3          4
    length  8  8  8     8  3[8   8  8]  4
    hat     x  x  x-    x    x   .  .   .
    kick    x  .  .     .    x+  .  .   .
    snare   .  .  x2-+  .    .   x  x-  x

    bar 2, score 50.0
    beat    1
    length  1
    kick    x-

    == score: error in ms + 10 * clutter, and lower is better ==

         error  clutter  triplets  score
    old  287.0       21         0  497.0
    new  206.7       22         1  426.7

    == timing in ms: - is early and + is late ==

              hits  early  late  average  error  worst  bar
    hat          5      1     0    -14.6   73.0  -21.0    1
    kick         3      1     1     -6.3   61.0  -30.0    2
    snare        5      2     1     -4.4   72.7  -25.0    1
    all pads    13      4     2     -8.8  206.7  -30.0    2

    """

  with_tool(() => {
    input = "1.985 hat\n1.990 kick\n2.230 hat\n2.475 snare\n2.479 hat\n2.525 snare\n"
      + "2.745 hat\n3.021 kick\n2.988 hat\n3.167 snare\n3.311 snare\n3.500 snare\n"
      + "3.970 kick\n"
    expect run_command("--click 120 --downbeat 0 --timing 20", input: input)
      == CommandResult { stdout: page }
  })
}

test "each take has its own timing, which needs no click and is only rounded to print"
    with scenarios {
  first = """
    4 hits in 1 bar of 2/4, at about 100 beats a minute

    == old: snapped to quarters of a beat ==

    bar 1, score 173.0
    beat    1                2
    length  16  16  16r  16  4
    kick    .   .   .    .   x
    snare   x   x   .    x   .

    == new: divided into twos and threes ==

    bar 1, score 117.0
    beat      1          2
    length  3[8  8   8]  4
    kick      .  .   .   x
    snare     x  x-  x+  .

    == score: error in ms + 10 * clutter, and lower is better ==

         error  clutter  triplets  score
    old   73.0       10         0  173.0
    new   27.0        9         1  117.0

    == timing in ms: - is early and + is late ==

              hits  early  late  average  error  worst  bar
    kick         1      0     0      0.0    0.0    0.0    1
    snare        3      1     1     -1.0   27.0  -15.0    1
    all pads     4      1     1     -0.8   27.0  -15.0    1

    """
  second = """
    4 hits in 1 bar of 2/4, at about 100 beats a minute

    == old: snapped to quarters of a beat ==

    bar 1, score 80.1
    beat    1     2
    length  8  8  8  8
    ride    .  .  .  x
    tom     x  x  x  .

    == new: divided into twos and threes ==

    bar 1, score 80.1
    beat    1      2
    length  8  8   8  8
    ride    .  .   .  x+
    tom     x  x-  x  .

    == score: error in ms + 10 * clutter, and lower is better ==

         error  clutter  triplets  score
    old    0.1        8         0   80.1
    new    0.1        8         0   80.1

    == timing in ms: - is early and + is late ==

              hits  early  late  average  error  worst  bar
    ride         1      0     1      0.0    0.0    0.0    1
    tom          3      1     0      0.0    0.1   -0.1    1
    all pads     4      1     1      0.0    0.1   -0.1    1

    """

  with_tool(() => {
    input = "0 snare\n0.185 snare\n0.412 snare\n0.600 kick\n20 tom\n20.29995 tom\n20.6 tom\n"
      + "20.90001 ride\n"
    expect run_command("--bpm 100 --meter 2 --timing 0", input: input)
      == CommandResult { stdout: joined_takes([first, second]) }
  })
}

test "the worst hit is the first of a tie, and an average is rounded once" with scenarios {
  with_tool(() => {
    input = "0.51 a\n0.99 a\n1.5 b\n1.999901 b\n"
    page = run_command("--click 120 --downbeat 0 --meter 1 --timing 10", input: input).stdout
    expect page.ends_with("""
                hits  early  late  average  error  worst  bar
      a            2      0     0      0.0   20.0  +10.0    1
      b            2      0     0      0.0    0.1   -0.1    4
      all pads     4      0     0      0.0   20.1  +10.0    1

      """)
  })
}

test "--dots writes a dotted eighth and a sixteenth, which are spelled out without it"
    with scenarios {
  dotted = twin_page("7 hits in 1 bar of 4/4, to a click of 100 beats a minute", 18, """
    bar 1, score 180.0
    beat    1       2       3     4
    length  8.  16  8.  16  8  8  4
    kick    x   .   x   .   x  x  .
    snare   .   x   .   x   .  .  x
    """)
  spelled_out = twin_page("7 hits in 1 bar of 4/4, to a click of 100 beats a minute", 18, """
    bar 1, score 180.0
    beat    1           2           3     4
    length  8  16r  16  8  16r  16  8  8  4
    kick    x  .    .   x  .    .   x  x  .
    snare   .  .    x   .  .    x   .  .  x
    """)
  with_tool(() => {
    input = "0 kick\n0.45 snare\n0.6 kick\n1.05 snare\n1.2 kick\n1.5 kick\n1.8 snare\n"
    expect run_command("--click 100 --dots", input: input) == CommandResult { stdout: dotted }
    expect run_command("--click 100", input: input) == CommandResult { stdout: spelled_out }
  })
}

test "a note gets one dot at most, and its rest's beat number goes" with scenarios {
  page = twin_page("9 hits in 3 bars of 4/4, to a click of 100 beats a minute", 24, """
    bar 1, score 80.0
    beat    1      3
    length  4.  8  2
    crash   x   .  .
    kick    x   x  .
    snare   .   .  x

    bar 2, score 60.0
    beat    1   4
    length  2.  4
    kick    x   .
    snare   .   x

    bar 3, score 100.0
    beat    1            3
    length  4.  16r  16  2
    kick    x   .    x   .
    snare   .   .    .   x
    """)
  with_tool(() => {
    input =
      "0 kick\n0 crash\n0.9 kick\n1.2 snare\n2.4 kick\n4.2 snare\n4.8 kick\n5.85 kick\n6.0 snare\n"
    expect run_command("--click 100 --dots", input: input) == CommandResult { stdout: page }
  })
}

test "neither a syncopated note nor a rest gets a dot" with scenarios {
  page = twin_page("5 hits in 1 bar of 4/4, to a click of 100 beats a minute", 18, """
    bar 1, score 180.0
    beat    1      2           3            4
    length  8r  8  16r  16  8  8r  16r  16  4
    kick    .   x  .    x   .  .   .    x   .
    snare   .   .  .    .   x  .   .    .   x
    """)
  with_tool(() => {
    input = "0.3 kick\n0.75 kick\n0.9 snare\n1.65 kick\n1.8 snare\n"
    expect run_command("--click 100 --downbeat 0 --dots", input: input)
      == CommandResult { stdout: page }
  })
}

test "a note inside a triplet gets a dot" with scenarios {
  page = """
    6 hits in 1 bar of 2/4, to a click of 60 beats a minute

    == old: snapped to quarters of a beat ==

    bar 1, score 493.3
    beat    1                2
    length  16  16  16r  16  16  16  16r  16
    kick    .   .   .    .   x   .   .    .
    snare   x   x   .    x   .   x   .    x

    == new: divided into twos and threes ==

    bar 1, score 160.0
    beat      1             2
    length  3[8  8.  16]  3[8  8  8]
    kick      .  .   .      x  .  .
    snare     x  x   x      .  x  x

    == score: error in ms + 10 * clutter, and lower is better ==

         error  clutter  triplets  score
    old  333.3       16         0  493.3
    new    0.0       16         2  160.0

    """

  with_tool(() => {
    input = "0 snare\n0.333333 snare\n0.833333 snare\n1 kick\n1.333333 snare\n1.666667 snare\n"
    expect run_command("--click 60 --meter 2 --dots", input: input)
      == CommandResult { stdout: page }
  })
}

test "a dotted note keeps its hits and their signs" with scenarios {
  page = """
    6 hits in 1 bar of 3/4, to a click of 100 beats a minute

    == old: snapped to quarters of a beat ==

    bar 1, score 239.0
    beat    1       2       3
    length  8.  16  8.  16  4
    kick    .   x   .   x   .
    snare   x2  .   x   .   x

    == new: divided into twos and threes ==

    bar 1, score 239.0
    beat    1         2       3
    length  8.    16  8.  16  4
    kick    .     x-  .   x+  .
    snare   x2-+  .   x   .   x

    == score: error in ms + 10 * clutter, and lower is better ==

         error  clutter  triplets  score
    old   69.0       17         0  239.0
    new   69.0       17         0  239.0

    == timing in ms: - is early and + is late ==

              hits  early  late  average  error  worst  bar
    kick         2      1     1     -4.0   32.0  -20.0    1
    snare        4      1     1     +1.8   37.0  +22.0    1
    all pads     6      2     2     -0.2   69.0  +22.0    1

    """

  with_tool(() => {
    input = "0.985 snare\n1.022 snare\n1.43 kick\n1.6 snare\n2.062 kick\n2.2 snare\n"
    expect run_command("--click 100 --downbeat 1 --meter 3 --timing 10 --dots", input: input)
      == CommandResult { stdout: page }
  })
}

test "every take gets its dots, which need no click" with scenarios {
  first = twin_page("5 hits in 2 bars of 2/4, at about 100 beats a minute", 12, """
    bar 1, score 80.0
    beat    1  2
    length  4  8.  16
    hat     x  x   .
    snare   .  .   x

    bar 2, score 40.0
    beat    1  2
    length  4  4
    hat     x  x
    """)
  second = twin_page("5 hits in 2 bars of 2/4, at about 100 beats a minute", 12, """
    bar 1, score 80.0
    beat    1       2
    length  8.  16  4
    kick    x   x   .
    snare   .   .   x

    bar 2, score 40.0
    beat    1  2
    length  4  4
    kick    x  .
    snare   .  x
    """)
  with_tool(() => {
    input = "0 hat\n0.6 hat\n1.05 snare\n1.2 hat\n1.8 hat\n20 kick\n20.45 kick\n20.6 snare\n21.2 kick\n21.8 snare\n"
    expect run_command("--bpm 100 --meter 2 --dots", input: input)
      == CommandResult { stdout: joined_takes([first, second]) }
  })
}
