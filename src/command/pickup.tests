// The hits that come before beat one, with --pickup.
import server/scenarios { CommandResult, run_command }
import /src/main { with_tool }
import ./pages { joined_takes, twin_page }

test "a sixteenth before the downbeat leaves the later hits on the beat" with scenarios {
  page = twin_page("11 hits in 2 bars of 4/4, at about 100 beats a minute", 26, """
    bar 1, score 100.0
    beat    1   3   4
    length  2r  4r  8r  16r  16
    snare   .   .   .   .    x

    bar 2, score 160.0
    beat    1     2     3     4
    length  8  8  8  8  8  8  8  8
    hat     x  x  x  x  x  x  x  x
    kick    x  .  .  .  .  .  .  .
    snare   .  .  x  .  .  .  .  .
    """)
  with_tool(() => {
    input = "0 snare\n0.15 hat\n0.45 hat\n0.75 hat\n1.05 hat\n1.35 hat\n"
      + "1.65 hat\n1.95 hat\n2.25 hat\n0.15 kick\n0.75 snare\n"
    expect run_command("--bpm 100 --pickup 1", input: input) == CommandResult { stdout: page }
  })
}

test "a pickup is snapped, divided and scored like any other hits" with scenarios {
  page = """
    7 hits in 3 bars of 3/4, at about 100 beats a minute

    == old: snapped to quarters of a beat ==

    bar 1, score 200.0
    beat    1   3
    length  2r  16  16  16r  16
    tom     .   x   x   .    x

    bar 2, score 60.0
    beat    1  2  3
    length  4  4  4
    kick    x  .  .
    snare   .  x  x

    bar 3, score 40.0
    beat    1  3
    length  2  4r
    kick    x  .

    == new: divided into twos and threes ==

    bar 1, score 90.0
    beat    1     3
    length  2r  3[8  8  8]
    tom     .     x  x  x

    bar 2, score 60.0
    beat    1  2  3
    length  4  4  4
    kick    x  .  .
    snare   .  x  x

    bar 3, score 40.0
    beat    1  3
    length  2  4r
    kick    x  .

    == score: error in ms + 10 * clutter, and lower is better ==

         error  clutter  triplets  score
    old  100.0       20         0  300.0
    new    0.0       19         1  190.0

    """

  with_tool(() => {
    input = "5 tom\n5.2 tom\n5.4 tom\n5.6 kick\n6.2 snare\n6.8 snare\n7.4 kick\n"
    expect run_command("--meter 3 --pickup 3", input: input) == CommandResult { stdout: page }
  })
}

test "a count-in of two whole bars gets no third" with scenarios {
  page = twin_page("6 hits in 3 bars of 2/4, at about 120 beats a minute", 12, """
    bar 1, score 40.0
    beat    1  2
    length  4  4
    stick   x  x

    bar 2, score 40.0
    beat    1  2
    length  4  4
    stick   x  x

    bar 3, score 40.0
    beat    1  2
    length  4  4
    kick    x  .
    snare   .  x
    """)
  with_tool(() => {
    input = "0 stick\n0.5 stick\n1 stick\n1.5 stick\n2 kick\n2.5 snare\n"
    expect run_command("--meter 2 --bpm 120 --pickup 4", input: input)
      == CommandResult { stdout: page }
  })
}

test "each take has its own pickup, but a tap to check the pads has none" with scenarios {
  first = twin_page("1 hit in 1 bar of 2/4, at about 100 beats a minute", 2, """
    bar 1, score 20.0
    beat    1
    length  2
    snare   x
    """)
  second = twin_page("3 hits in 2 bars of 2/4, at about 100 beats a minute", 10, """
    bar 1, score 60.0
    beat    1   2
    length  4r  8r  8
    snare   .   .   x

    bar 2, score 40.0
    beat    1  2
    length  4  4
    kick    x  .
    snare   .  x
    """)
  third = twin_page("4 hits in 3 bars of 2/4, at about 120 beats a minute", 12, """
    bar 1, score 60.0
    beat    1   2
    length  4r  8r  8
    tom     .   .   x

    bar 2, score 40.0
    beat    1  2
    length  4  4
    kick    x  .
    snare   .  x

    bar 3, score 20.0
    beat    1
    length  2
    kick    x
    """)
  pages = joined_takes([first, second, third])
  with_tool(() => {
    input =
      "0 snare\n30 snare\n30.3 kick\n30.9 snare\n60 tom\n60.25 kick\n60.75 snare\n61.25 kick\n"
    expect run_command("--meter 2 --pickup 1", input: input) == CommandResult { stdout: pages }
  })
}

test "a pickup that lands on the downbeat leaves its bar silent, but printed" with scenarios {
  bars = """
    bar 1, score 20.0
    beat    1
    length  4r

    bar 2, score 30.0
    beat    1
    length  4
    kick    x
    snare   x
    """
  page = twin_page("2 hits in 2 bars of 1/4, at about 120 beats a minute", 4, bars, error_ms: 10.0)
  with_tool(() => {
    expect run_command("--meter 1 --bpm 120 --pickup 1", input: "0 snare\n0.01 kick\n")
      == CommandResult { stdout: page }
  })
}

test "a 32nd-note pickup to a click is written on the downbeat" with scenarios {
  bars = """
    bar 1, score 185.0
    beat    1  2  3
    length  4  4  2r
    kick    x  .  .
    snare   x  x  .
    """
  title = "3 hits in 1 bar of 4/4, to a click of 60 beats a minute"
  page = twin_page(title, 6, bars, error_ms: 125.0)
  with_tool(() => {
    input = "0.875 snare\n1 kick\n2 snare\n"
    expect run_command("--click 60 --pickup 1", input: input) == CommandResult { stdout: page }
  })
}
