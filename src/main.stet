// drumscribe [--meter BEATS] [--bpm TEMPO] [--clutter MS] [FILE]
import cli
import io
import system
import ./fixed_grid
import ./old_module { Tempo }
import ./performance { Performance }
import ./recording
import ./score { Weight }
import ./search
import ./sheet { Version }
import ./span { Meter }

// Writes drum hits as notation. Each line of FILE or standard input is a hit, such as
// `1.250 snare`.
data Options {
  file: cli.FileOrDash?,
  meter: Meter = 4,     // the beats in a bar
  tempo: Tempo?,        // roughly the starting tempo, if the guess is wrong
  weight: Weight = 10,  // how much timing error is as bad as a point of clutter
}

Options is cli.Cli {
  file as "FILE", meter as "--meter BEATS", tempo as "--bpm TEMPO", weight as "--clutter MS"
}

fn read_input(file: cli.FileOrDash?) -> Text {
  path = file?.file()?.path()
  bytes = io.reader_or_stdin(path).read_all()
  bytes.into_text() else fail NotText {}
}

type NotText {}

fn run(options: Options) {
  hits = recording.parse(read_input(options.file))
  heard = Performance(hits, options.meter, options.tempo)
  versions = [
    Version {
      name: "old",
      method: "snapped to quarters of a beat",
      written: fixed_grid.write(heard),
    },
    Version {
      name: "new",
      method: "divided into twos and threes",
      written: search.write(heard, options.weight),
    },
  ]

  io.write_stdout(sheet.text(heard, versions, options.weight))
}

fn report(exit_code: u8, message: Str) -> u8 {
  io.report(exit_code, "drumscribe: {system.unquoted_line(message)}")
}

fn main() -> u8 {
  options = cli.read<Options>("drumscribe") catch e { return cli.report(e) }
  run(options) catch e {
    return match e {
      NotText(_) => report(1, "the recording isn't UTF-8 text")
      recording.BadLine(line) => report(1, "line {line.number}: {line.problem.message}")
      performance.Problem(problem) => report(1, problem.message)
      io.Error(error) if error.reason is :closed => 141  // Stop quietly after `| head`.
      io.Error(error) => report(2, "{error}")
    }
  }

  0
}
