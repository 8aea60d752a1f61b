// Where the bars of the bridge go. Positions are percentages of the chart's width.
import ../../share/figures { Money }

// A bar for a fall has `to` on the left of `from`.
pub data Bar { from: F64, to: F64 }

// If `is_cut`, the scale doesn't start at zero, so the totals' bars are shorter than they should
// be.
pub data Waterfall { start: Bar, steps: List<Bar>, end: Bar, is_cut: Bool }

pub fn lay_out(start: Money, amounts: [Money]) -> Waterfall {
  var levels: List<Int> = [start.units]
  for i, amount in amounts { levels.push(levels[i] + amount.units) }

  // The steps are usually tiny beside the totals, so they get at least three quarters of the width.
  (low, high) = (levels.min() else 0, levels.max() else 0)
  floor = if low == high { 0 } else { max(0, low - (high - low).ceil_div(3)) }
  places = levels.map(level => 100.0 * F64(level - floor) / F64(max(1, high - floor)))
  Waterfall {
    start: Bar { from: 0, to: places[0] },
    steps: List.filled_by(amounts.size, i => Bar { from: places[i], to: places[i + 1] }),
    end: Bar { from: 0, to: places[amounts.size] },
    is_cut: floor > 0,
  }
}

test "each bar starts where the last one ended" {
  expect lay_out(1_000, [20, -30]) == Waterfall {
    start: Bar { from: 0, to: 50 },
    steps: [Bar { from: 50, to: 100 }, Bar { from: 100, to: 25 }],
    end: Bar { from: 0, to: 25 },
    is_cut: true,
  }
}

test "totals that don't move, or are zero, can still be drawn" {
  expect lay_out(5, [0]).end.to == 100 and not lay_out(5, [0]).is_cut
  expect lay_out(0, [0]).end.to == 0
}
