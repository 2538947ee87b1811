// Helpers for tests that draw the same land in several ways. They use a slanted grid, whose cells
// are about 20 m across.
import random
import ./client { fix_at, longitude_at }

pub fn node(column: Int, row: Int) -> Text {
  "0.{(20 * row + 3 * column).zero_pad(5)},{longitude_at(20 * column + 7 * row)}"
}

// The ring around the cells from `from` up to `to`, in each of the rows from `low` up to `high`.
pub fn block(from: Int, to: Int, low: Int, high: Int) -> Text {
  [node(from, low), node(to, low), node(to, high), node(from, high)].join(" ")
}

// The track goes through corners and along edges, and also strays from them.
pub fn track_over_grid(edit rng: random.Rng) -> List<Text> {
  List.filled_by(12, i => {
    anywhere = "0.{rng.below(100).zero_pad(5)},{longitude_at(rng.below(130))}"
    fix_at(100 * i, if rng.below(3) == 0 { anywhere } else { node(rng.below(6), rng.below(5)) })
  })
}
