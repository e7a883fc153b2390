// The dotted notes that --dots writes.
import server/scenarios { CommandResult, run_command }
import /src/main { with_tool }
import ./pages { joined_takes, twin_page }

test "--dots writes a dotted eighth and a sixteenth, which are spelled out without it"
    with scenarios {
  dotted = twin_page("7 hits in 1 bar of 4/4, to a click of 100 beats a minute", 18, """
    bar 1, score 180.0
    beat    1       2       3     4
    length  8.  16  8.  16  8  8  4
    kick    x   .   x   .   x  x  .
    snare   .   x   .   x   .  .  x
    """)
  spelled_out = twin_page("7 hits in 1 bar of 4/4, to a click of 100 beats a minute", 18, """
    bar 1, score 180.0
    beat    1           2           3     4
    length  8  16r  16  8  16r  16  8  8  4
    kick    x  .    .   x  .    .   x  x  .
    snare   .  .    x   .  .    x   .  .  x
    """)
  with_tool(() => {
    input = "0 kick\n0.45 snare\n0.6 kick\n1.05 snare\n1.2 kick\n1.5 kick\n1.8 snare\n"
    expect run_command("--click 100 --dots", input: input) == CommandResult { stdout: dotted }
    expect run_command("--click 100", input: input) == CommandResult { stdout: spelled_out }
  })
}

test "a note gets one dot at most, and its rest's beat number goes" with scenarios {
  page = twin_page("9 hits in 3 bars of 4/4, to a click of 100 beats a minute", 24, """
    bar 1, score 80.0
    beat    1      3
    length  4.  8  2
    crash   x   .  .
    kick    x   x  .
    snare   .   .  x

    bar 2, score 60.0
    beat    1   4
    length  2.  4
    kick    x   .
    snare   .   x

    bar 3, score 100.0
    beat    1            3
    length  4.  16r  16  2
    kick    x   .    x   .
    snare   .   .    .   x
    """)
  with_tool(() => {
    input =
      "0 kick\n0 crash\n0.9 kick\n1.2 snare\n2.4 kick\n4.2 snare\n4.8 kick\n5.85 kick\n6.0 snare\n"
    expect run_command("--click 100 --dots", input: input) == CommandResult { stdout: page }
  })
}

test "neither a syncopated note nor a rest gets a dot" with scenarios {
  page = twin_page("5 hits in 1 bar of 4/4, to a click of 100 beats a minute", 18, """
    bar 1, score 180.0
    beat    1      2           3            4
    length  8r  8  16r  16  8  8r  16r  16  4
    kick    .   x  .    x   .  .   .    x   .
    snare   .   .  .    .   x  .   .    .   x
    """)
  with_tool(() => {
    input = "0.3 kick\n0.75 kick\n0.9 snare\n1.65 kick\n1.8 snare\n"
    expect run_command("--click 100 --downbeat 0 --dots", input: input)
      == CommandResult { stdout: page }
  })
}

test "a note inside a triplet gets a dot" with scenarios {
  page = """
    6 hits in 1 bar of 2/4, to a click of 60 beats a minute

    == old: snapped to quarters of a beat ==

    bar 1, score 493.3
    beat    1                2
    length  16  16  16r  16  16  16  16r  16
    kick    .   .   .    .   x   .   .    .
    snare   x   x   .    x   .   x   .    x

    == new: divided into twos and threes ==

    bar 1, score 160.0
    beat      1             2
    length  3[8  8.  16]  3[8  8  8]
    kick      .  .   .      x  .  .
    snare     x  x   x      .  x  x

    == score: error in ms + 10 * clutter, and lower is better ==

         error  clutter  triplets  score
    old  333.3       16         0  493.3
    new    0.0       16         2  160.0

    """

  with_tool(() => {
    input = "0 snare\n0.333333 snare\n0.833333 snare\n1 kick\n1.333333 snare\n1.666667 snare\n"
    expect run_command("--click 60 --meter 2 --dots", input: input)
      == CommandResult { stdout: page }
  })
}

test "a dotted note keeps its hits and their signs" with scenarios {
  page = """
    6 hits in 1 bar of 3/4, to a click of 100 beats a minute

    == old: snapped to quarters of a beat ==

    bar 1, score 239.0
    beat    1       2       3
    length  8.  16  8.  16  4
    kick    .   x   .   x   .
    snare   x2  .   x   .   x

    == new: divided into twos and threes ==

    bar 1, score 239.0
    beat    1         2       3
    length  8.    16  8.  16  4
    kick    .     x-  .   x+  .
    snare   x2-+  .   x   .   x

    == score: error in ms + 10 * clutter, and lower is better ==

         error  clutter  triplets  score
    old   69.0       17         0  239.0
    new   69.0       17         0  239.0

    == timing in ms: - is early and + is late ==

              hits  early  late  average  error  worst  bar
    kick         2      1     1     -4.0   32.0  -20.0    1
    snare        4      1     1     +1.8   37.0  +22.0    1
    all pads     6      2     2     -0.2   69.0  +22.0    1

    """

  with_tool(() => {
    input = "0.985 snare\n1.022 snare\n1.43 kick\n1.6 snare\n2.062 kick\n2.2 snare\n"
    expect run_command("--click 100 --downbeat 1 --meter 3 --timing 10 --dots", input: input)
      == CommandResult { stdout: page }
  })
}

test "every take gets its dots, which need no click" with scenarios {
  first = twin_page("5 hits in 2 bars of 2/4, at about 100 beats a minute", 12, """
    bar 1, score 80.0
    beat    1  2
    length  4  8.  16
    hat     x  x   .
    snare   .  .   x

    bar 2, score 40.0
    beat    1  2
    length  4  4
    hat     x  x
    """)
  second = twin_page("5 hits in 2 bars of 2/4, at about 100 beats a minute", 12, """
    bar 1, score 80.0
    beat    1       2
    length  8.  16  4
    kick    x   x   .
    snare   .   .   x

    bar 2, score 40.0
    beat    1  2
    length  4  4
    kick    x  .
    snare   .  x
    """)
  with_tool(() => {
    input = "0 hat\n0.6 hat\n1.05 snare\n1.2 hat\n1.8 hat\n20 kick\n20.45 kick\n20.6 snare\n21.2 kick\n21.8 snare\n"
    expect run_command("--bpm 100 --meter 2 --dots", input: input)
      == CommandResult { stdout: joined_takes([first, second]) }
  })
}
