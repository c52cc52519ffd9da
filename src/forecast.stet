// The wave forecast, and how long it lets a boat work.
must not panic

import ./site { WaveHeight }

// A period begins where the one before it ends. The first has already begun.
pub data Period { height: WaveHeight, until: Moment }

pub data Forecast { periods: List<Period> = [] }

// Returns none once the forecast has run out.
pub fn Forecast.height_at(self, moment: Moment) -> WaveHeight? {
  @periods.first_where(period => moment < period.until)?.height
}

// The first moment from now on when the sea isn't known to be within `max_wave`.
pub fn Forecast.deadline(self, max_wave: WaveHeight, now: Moment) -> Moment {
  claim result >= now

  // The sea is workable at every moment until the deadline, and not at the deadline.
  claim every moment: Moment {
    if now <= moment < result { is_workable(self, max_wave, moment) }
  }

  claim not is_workable(self, max_wave, result)

  var deadline = now
  for at, period in @periods {
    invariant deadline >= now and every earlier in @periods[..at] { earlier.until <= deadline }

    if period.until <= deadline { continue }
    if period.height > max_wave { break }
    deadline = period.until
  }

  deadline
}

spec fn is_workable(forecast: Forecast, max_wave: WaveHeight, moment: Moment) -> Bool {
  forecast.height_at(moment) is some(height) and height <= max_wave
}
