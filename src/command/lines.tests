// Builds the recordings that the tests in this folder give to the command.

pub fn line(micros: Int, pad: Str) -> Text {
  "{micros / 1_000_000}.{(micros % 1_000_000).zero_pad(6)} {pad}\n"
}
