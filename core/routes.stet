// The exact arithmetic of sharing padding by stretch.

// The totals of some springs that lead on from each other.
pub data Route { padding: Int = 0, stretch: Int = 0 }

// The padding for each unit of stretch, as a fraction.
pub data Rate { padding: Int, per_stretch: Int }

pub const lowest_rate = Rate { padding: 0, per_stretch: 1 }
pub const highest_rate = Rate { padding: Int.max_value(), per_stretch: 1 }

pub fn Route.plus(self, other: Route) -> Route {
  Route { padding: @padding + other.padding, stretch: @stretch + other.stretch }
}

pub fn Route.rate(self) -> Rate { Rate { padding: @padding, per_stretch: @stretch } }

// How much more padding the route needs to have this rate, with its share rounded down.
pub fn Route.shortfall(self, rate: Rate) -> Int {
  share = rate.padding.mul_div(@stretch, rate.per_stretch, :floor)
    else panic("a part of the padding fits")
  share - @padding
}

// The tighter route has less padding to spare at this rate, or as much and more stretch.
pub fn Route.is_tighter(self, other: Route, rate: Rate) -> Bool {
  (@spare(rate), other.stretch) < (other.spare(rate), @stretch)
}

// The padding that would be left over at this rate, times the rate's `per_stretch`.
fn Route.spare(self, rate: Rate) -> i128 {
  i128(@padding) * i128(rate.per_stretch) - i128(rate.padding) * i128(@stretch)
}

pub fn Rate.is_below(self, other: Rate) -> Bool {
  i128(@padding) * i128(other.per_stretch) < i128(other.padding) * i128(@per_stretch)
}
