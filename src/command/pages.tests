// Builds what the tests in this folder expect the command to print. A page whose versions differ is
// spelled out in its test.

// A page whose two versions are the same, under the default --clutter.
pub fn twin_page(title: Str, clutter: Int, bars: Str, error_ms: F64 = 0.0) -> Text {
  error = error_ms.to_fixed(1).pad_start(7)
  score = (error_ms + F64(10 * clutter)).to_fixed(1).pad_start(7)
  totals = "{error}{"{clutter}".pad_start(9)}         0{score}"
  """
    {title}

    == old: snapped to quarters of a beat ==

    {bars}

    == new: divided into twos and threes ==

    {bars}

    == score: error in ms + 10 * clutter, and lower is better ==

         error  clutter  triplets  score
    old{totals}
    new{totals}

    """
}

// The pages of a recording's takes, each under a heading if there are several.
pub fn joined_takes(pages: [Text]) -> Text {
  if pages is [only] { return only }
  headed = List.filled_by(pages.size, at => "=== take {at + 1} of {pages.size} ===\n\n{pages[at]}")
  headed.join("\n")
}
