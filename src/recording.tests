test "times count from the first hit, and comments and blank lines are skipped" {
  expect parse("# warm-up\n\n10.5 tom#1\r\n  10.75\ttom#2  # late\n").hits
    == [Hit { time: 0, pad: "tom#1" }, Hit { time: 250_000, pad: "tom#2" }]
  expect parse("# nothing yet\n").hits.is_empty()
}

test "the clock may start anywhere" {
  expect parse("1799382070.000001 a\n1799382070.5 a").hits.map(hit => hit.time) == [0, 499_999]
  expect parse("-0.25 a\n0.30000000000000004 a").hits.map(hit => hit.time) == [0, 550_000]
  expect parse("7 a\n-0.25 a").start.micros == -250_000
}

test "times are rounded to the nearest microsecond" {
  expect parse("0 a\n0.0000014 a\n0.0000016 a\n1.001 a").hits.map(hit => hit.time)
    == [0, 1, 2, 1_001_000]
}

test "a pad's name is kept exactly" {
  expect parse("0 Snare\n1 snare\n2 cajón").hits.map(hit => hit.pad) == ["Snare", "snare", "cajón"]
}

test "a bad line is refused, with its number" {
  expect parse("0 a\n\n{each("1", "snare", "1 floor tom")}") fails BadLine {
    number: 3,
    problem: :not_a_hit,
  }

  expect parse("{each("soon", "1,5", "NaN", "inf", "1e300")} a") fails BadLine {
    number: 1,
    problem: :bad_time,
  }

  expect parse("0 a\u{1b}[2J") fails BadLine { number: 1, problem: :bad_pad }
}

test "a recording may last 24 hours and no longer" {
  expect parse("0 a\n86400 a").hits.size == 2
  expect parse("86400.000001 a\n0 a") fails BadLine { number: 1, problem: :too_late }
  expect parse("-9e12 a\n9e12 a") fails BadLine { number: 2, problem: :too_late }
}

type Pad = kick | snare

test "every line gives one hit, in order of time, even a repeated line" (lines: List<(u8, Pad)>) {
  hits = parse(lines.map(((seconds, pad)) => "{seconds} {pad.name}").join("\n")).hits
  played = lines.sorted_by(line => line.0)
  expect hits == played.map(((seconds, pad)) => {
    Hit { time: Int(seconds - played[0].0) * 1_000_000, pad: pad.name }
  })
}

test "a comment doesn't swallow the hits after a lone carriage return" {
  expect parse("0 kick # take one\r0.6 snare\r1.2 kick\r") fails BadLine {
    number: 1,
    problem: :bad_line_end,
  }
}

// What an editor may show as the end of a line.
table Ending   | text: Str {
  lf           | "\n"
  cr_lf        | "\r\n"
  cr_cr_lf     | "\r\r\n"
  cr           | "\r"
  vertical_tab | "\u{b}"
  form_feed    | "\u{c}"
  next_line    | "\u{85}"
  line         | "\u{2028}"
  paragraph    | "\u{2029}"
}

test "however the lines end, every hit is read or the recording is refused" {
  lines = List.filled_by(2, _ => (each("0 kick", "0 kick # loud", "# a note"), each(Ending.all)))
  text = lines.map(((line, ending)) => "{line}{ending.text}").join("") + "1 snare"
  recorded = parse(text) catch _ {
    expect lines.any(((_, ending)) => not ending.text.ends_with("\n"))
    return
  }

  expect recorded.hits.size == text.count("kick") + 1
}

type Nanos = Int where -500 <= it < 500
type Exponent = Int where -30 <= it <= 30

test "a time is read as its nearest microsecond, and from halfway the later, however it's written" (
  micros: Int,
  nanos: Nanos,
  exponent: Exponent,
) {
  total = i128(micros) * 1000 + each(Int(nanos), -500, 0, 499)
  sign = if total < 0 { "-" } else { each("", "+") }
  digits = "{total.abs()}".pad_start(41, '0') + "0".repeat(30)
  point = digits.size - 39 - exponent
  seconds = "{sign}{digits[..point]}.{digits[point..]}e{exponent}"
  expect parse("{seconds} a").start.micros == micros
  expect ClockTime.read(seconds) == ClockTime { micros }
}

test parse_micros {
  "0.00000049999999999999999999999999999999999999999" => 0
  "-0.00000050000000000000000000000000000000000000001" => -1
  "-0.0000005"                                        => 0
  "-0.00000009"                                       => 0
  "0.9999995"                                         => 1_000_000
  "1799382070.0000005"                                => 1_799_382_070_000_001
  "0e99999999999999999999"                            => 0
  "-7e-99999999999999999999"                          => 0
  "7e99999999999999999999"                            => none
  "9223372036854.7758074"                             => Int.max_value()
  "9223372036854.7758075"                             => none
  "-9223372036854.7758085"                            => Int.min_value()
}

test "a time may be written in just the ways that a float may" {
  var spellings: List<Text> = [""]
  for _ in 0..5 {
    spellings = spellings.flat_map(start => "+-.03eE_x".char_list().map(char => "{start}{char}"))
    for seconds in spellings {
      is_usable = seconds.to_float() is some(number) and number.abs() < 9e12
      expect (parse_micros(seconds) is not none) == is_usable
    }
  }
}
