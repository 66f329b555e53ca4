// The scales of a chart of decibels over time.
import time { Date }
import ../rules/levels { Decibels }

pub const width = 350
pub const left = 30.0
pub const right = 340.0
pub const top = 10.0

// This leaves room for the dates.
const bottom_margin = 22
const most_ticks = 5

pub type Plot {
  pub readonly first_day: Date,
  pub readonly last_day: Date,
  pub readonly height: Int,
  low: Int,
  high: Int,
  step: Int,
}

// The vertical scale runs between round numbers that take in all of `values`.
pub fn Plot.new(first_day: Date, last_day: Date, values: [Decibels], height: Int) -> Plot {
  lowest = (values.min() else 0).units.floor_div(100)
  highest = max(lowest + 1, (values.max() else 0).units.ceil_div(100))
  step = (highest - lowest).ceil_div(most_ticks - 1)
  (low, high) = (lowest.floor_div(step) * step, highest.ceil_div(step) * step)
  Plot { first_day, last_day, height, low, high, step }
}

pub fn Plot.bottom(self) -> F64 { F64(@height - bottom_margin) }

pub fn Plot.x(self, date: Date) -> F64 {
  span = max(1, time.days_between(@first_day, @last_day))
  rounded(right - (right - left) * F64(time.days_between(date, @last_day)) / F64(span))
}

pub fn Plot.y(self, value: Decibels) -> F64 {
  share = F64(@high * 100 - value.units) / F64((@high - @low) * 100)
  rounded(top + (@bottom() - top) * share)
}

pub fn Plot.ticks(self) -> List<Decibels> {
  List.filled_by((@high - @low) / @step + 1, i => Decibels.units((@high - i * @step) * 100))
}

// The `points` of an SVG polyline.
pub fn Plot.line(self, samples: [(Date, Decibels)]) -> Text {
  samples.map(((date, value)) => "{@x(date)},{@y(value)}").join(" ")
}

fn rounded(pixels: F64) -> F64 { (pixels * 10.0).round() / 10.0 }
