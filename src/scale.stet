// The numbers on a gauge's staff, beside a map or on the poster.

pub const max_steps = 12

// The gauge has a number at each multiple of `step` from `low` to `high`.
pub data Scale { low: Int, high: Int, step: Int } where low < high, step > 0

// The finest scale in steps of 1, 2 or 5 times a power of ten that covers both levels.
pub fn Scale.covering(lowest: Int, highest: Int) -> Scale {
  claim result.low <= lowest and highest < result.high
  claim result.low % result.step == 0 and result.high % result.step == 0

  var power = 1
  loop {
    for step in [power, 2 * power, 5 * power] {
      first = lowest.floor_div(step)
      last = highest.floor_div(step) + 1
      if last - first <= max_steps { return Scale { low: first * step, high: last * step, step } }
    }

    power *= 10
  }
}

// How many pixels below the top of the gauge a level is.
pub fn Scale.y(self, level: Int, height: Int) -> Int { (@high - level) * height / (@high - @low) }
