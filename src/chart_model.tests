// A model of the Westgard rules for one component. Errors are in tenths of a standard deviation.

// A stretch of readings that starts somewhere and drifts, so that runs and trends are common.
pub data Stretch { start: Start, slope: Slope, size: StretchSize }
pub type Start = Int where -32 <= it <= 32
pub type Slope = Int where -2 <= it <= 2
pub type StretchSize = Int where 1 <= it <= 11

pub fn Stretch.errors(self) -> List<Int> { List.filled_by(@size, i => @start + @slope * i) }

// Counts how long each pattern has lasted, and keeps no window of readings.
pub data Streaks {
  over: [Int; 3] = [0; 3],
  under: [Int; 3] = [0; 3],
  rises: Int = 0,
  falls: Int = 0,
  previous: Int? = none,
}

// Returns the fault that this reading shows, or "ok".
pub fn Streaks.add(edit self, tenths: Int) -> Text {
  for sds in 0..3 {
    @over[sds] = if tenths > 10 * sds { @over[sds] + 1 } else { 0 }
    @under[sds] = if tenths < -10 * sds { @under[sds] + 1 } else { 0 }
  }

  previous = @previous else tenths
  @rises = if tenths > previous { @rises + 1 } else { 0 }
  @falls = if tenths < previous { @falls + 1 } else { 0 }
  @previous = tenths

  if tenths.abs() > 30 { return "large-error" }
  if [@over, @under].any(side => side[0] >= 10 or side[1] >= 4 or side[2] >= 2) { return "run" }
  if max(@rises, @falls) >= 6 { "trend" } else { "ok" }
}
