// The signs and the table that --timing adds.
import server/scenarios { CommandResult, run_command }
import /src/main { with_tool }
import ./pages { joined_takes }

test "--timing signs the new version's hits, in time order within a cell" with scenarios {
  with_tool(() => {
    input = "0.525 snare\n0.5 snare\n0.475 snare\n0.02 hat\n-0.020001 kick\n"
    page = run_command("--click 120 --downbeat 0 --meter 2 --timing 20", input: input).stdout
    blocks = page.split_text("\n\n").list()
    expect blocks[2].ends_with("hat     x  .\nkick    x  .\nsnare   .  x3")
    expect blocks[4].ends_with("hat     x   .\nkick    x-  .\nsnare   .   x3-+")
  })
}

test "the timing table has a row for each pad, and one for them all" with scenarios {
  page = """
    13 hits in 2 bars of 4/4, to a click of 120 beats a minute

    == old: snapped to quarters of a beat ==

    bar 1, score 447.0
    beat    1     2      3          4
    length  8  8  8   8  16  16  8  4
    hat     x  x  x   x  x   .   .  .
    kick    x  .  .   .  x   .   .  .
    snare   .  .  x2  .  .   x   x  x

    bar 2, score 50.0
    beat    1
    length  1
    kick    x

    == new: divided into twos and threes ==

    bar 1, score 376.7
    beat    1     2          3          4
    length  8  8  8     8  3[8   8  8]  4
    hat     x  x  x-    x    x   .  .   .
    kick    x  .  .     .    x+  .  .   .
    snare   .  .  x2-+  .    .   x  x-  x

    bar 2, score 50.0
    beat    1
    length  1
    kick    x-

    == score: error in ms + 10 * clutter, and lower is better ==

         error  clutter  triplets  score
    old  287.0       21         0  497.0
    new  206.7       22         1  426.7

    == timing in ms: - is early and + is late ==

              hits  early  late  average  error  worst  bar
    hat          5      1     0    -14.6   73.0  -21.0    1
    kick         3      1     1     -6.3   61.0  -30.0    2
    snare        5      2     1     -4.4   72.7  -25.0    1
    all pads    13      4     2     -8.8  206.7  -30.0    2

    """

  with_tool(() => {
    input = "1.985 hat\n1.990 kick\n2.230 hat\n2.475 snare\n2.479 hat\n2.525 snare\n"
      + "2.745 hat\n3.021 kick\n2.988 hat\n3.167 snare\n3.311 snare\n3.500 snare\n"
      + "3.970 kick\n"
    expect run_command("--click 120 --downbeat 0 --timing 20", input: input)
      == CommandResult { stdout: page }
  })
}

test "each take has its own timing, which needs no click and is only rounded to print"
    with scenarios {
  first = """
    4 hits in 1 bar of 2/4, at about 100 beats a minute

    == old: snapped to quarters of a beat ==

    bar 1, score 173.0
    beat    1                2
    length  16  16  16r  16  4
    kick    .   .   .    .   x
    snare   x   x   .    x   .

    == new: divided into twos and threes ==

    bar 1, score 117.0
    beat      1          2
    length  3[8  8   8]  4
    kick      .  .   .   x
    snare     x  x-  x+  .

    == score: error in ms + 10 * clutter, and lower is better ==

         error  clutter  triplets  score
    old   73.0       10         0  173.0
    new   27.0        9         1  117.0

    == timing in ms: - is early and + is late ==

              hits  early  late  average  error  worst  bar
    kick         1      0     0      0.0    0.0    0.0    1
    snare        3      1     1     -1.0   27.0  -15.0    1
    all pads     4      1     1     -0.8   27.0  -15.0    1

    """
  second = """
    4 hits in 1 bar of 2/4, at about 100 beats a minute

    == old: snapped to quarters of a beat ==

    bar 1, score 80.1
    beat    1     2
    length  8  8  8  8
    ride    .  .  .  x
    tom     x  x  x  .

    == new: divided into twos and threes ==

    bar 1, score 80.1
    beat    1      2
    length  8  8   8  8
    ride    .  .   .  x+
    tom     x  x-  x  .

    == score: error in ms + 10 * clutter, and lower is better ==

         error  clutter  triplets  score
    old    0.1        8         0   80.1
    new    0.1        8         0   80.1

    == timing in ms: - is early and + is late ==

              hits  early  late  average  error  worst  bar
    ride         1      0     1      0.0    0.0    0.0    1
    tom          3      1     0      0.0    0.1   -0.1    1
    all pads     4      1     1      0.0    0.1   -0.1    1

    """

  with_tool(() => {
    input = "0 snare\n0.185 snare\n0.412 snare\n0.600 kick\n20 tom\n20.29995 tom\n20.6 tom\n"
      + "20.90001 ride\n"
    expect run_command("--bpm 100 --meter 2 --timing 0", input: input)
      == CommandResult { stdout: joined_takes([first, second]) }
  })
}

test "the worst hit is the first of a tie, and an average is rounded once" with scenarios {
  with_tool(() => {
    input = "0.51 a\n0.99 a\n1.5 b\n1.999901 b\n"
    page = run_command("--click 120 --downbeat 0 --meter 1 --timing 10", input: input).stdout
    expect page.ends_with("""
                hits  early  late  average  error  worst  bar
      a            2      0     0      0.0   20.0  +10.0    1
      b            2      0     0      0.0    0.1   -0.1    4
      all pads     4      0     0      0.0   20.1  +10.0    1

      """)
  })
}

test "a lower --clutter writes an exact 32nd as played, so --timing doesn't mark it"
    with scenarios {
  page = """
    5 hits in 1 bar of 7/4, to a click of 100 beats a minute

    == old: snapped to quarters of a beat ==

    bar 1, score 125.0
    beat    1  2  3   5  7
    length  4  4  2r  2  4
    kick    x  x  .   .  x
    snare   .  x  .   x  .

    == new: divided into twos and threes ==

    bar 1, score 90.0
    beat    1                2  3   5  7
    length  8  16r  32r  32  4  2r  2  4
    kick    x  .    .    .   x  .   .  x
    snare   .  .    .    x   .  .   x  .

    == score: error in ms + 5 * clutter, and lower is better ==

         error  clutter  triplets  score
    old   75.0       10         0  125.0
    new    0.0       18         0   90.0

    == timing in ms: - is early and + is late ==

              hits  early  late  average  error  worst  bar
    kick         3      0     0      0.0    0.0    0.0    1
    snare        2      0     0      0.0    0.0    0.0    1
    all pads     5      0     0      0.0    0.0    0.0    1

    """

  with_tool(() => {
    input = "0 kick\n0.525 snare\n0.6 kick\n2.4 snare\n3.6 kick\n"
    expect run_command("--click 100 --downbeat 0 --meter 7 --clutter 5 --timing 10", input: input)
      == CommandResult { stdout: page }
  })
}
