// A board is a sheet of paper, so it has the same colors on a dark page as on a light one.
import ../rules/drawing { Surprise }

pub const paper = "#ffffff"
pub const ink = "#23253d"
pub const faded_ink = "#b2b3bb"
pub const dot_on_ink = "#707181"
pub const undecided = "#ddd5c4"
pub const rule = "rgb(128 120 110 / 0.4)"
pub const cursor = "#2f6fed"
pub const warning = "#f5a300"
pub const broken = "#e01e1e"
pub const link = "#0d8a83"

// Each lettered link has a color of its own, so that its ends are quick to pair up.
pub const tags: List<Text> = ["#7a3fd1", "#1767c9", "#8a7400", "#2c7d2f", "#a35400", "#0b7489"]
pub const spotlight = "#4d9bff"

pub table surprise(number: Surprise) -> Str {
  1    => "#e04e39"
  2    => "#a142e0"
  else => "#1f9d45"
}

pub table surprise_paper(number: Surprise) -> Str {
  1    => "#ffe4dc"
  2    => "#eedcff"
  else => "#d6f5d6"
}
