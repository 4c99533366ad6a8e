// Ways for tests to make arrangements.
import ./arrangement { Adjustment, Arrangement }

pub fn arranged(adjustments: [Adjustment]) -> Arrangement {
  var arrangement = Arrangement.as_found()
  for adjustment in adjustments { arrangement = arrangement.adjusted(adjustment) }
  arrangement
}

// Skips the adjustments that are refused, as the game does.
pub fn attempted(adjustments: [Adjustment]) -> Arrangement {
  var arrangement = Arrangement.as_found()
  for adjustment in adjustments {
    arrangement = arrangement.adjusted(adjustment) catch _ { continue }
  }

  arrangement
}
