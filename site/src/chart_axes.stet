// Where dates and amounts go on a chart, as percentages from its top left.
import time { Date }

pub data Point { date: Date, stock: Int }

// The chart runs from `start` for `days` days, and from 0 up to `top` with a line at each `step`.
pub type Axes { start: Date, days: Int, top: Int, step: Int }

const max_levels = 5
const max_dates = 5

pub fn Axes.around(points: [Point]) -> Axes {
  dates = points.map(point => point.date)
  (some(start), some(end)) = (dates.min(), dates.max()) else panic("a chart has at least one point")
  highest = max(1, points.map(point => point.stock).max() else 0)
  step = round_step(highest.ceil_div(max_levels))
  Axes {
    start,
    days: max(1, end.day_number() - start.day_number()),
    top: highest.ceil_div(step) * step,
    step,
  }
}

// The first of 1, 2, 5, 10, 20, 50 and so on that's at least `least`.
fn round_step(least: Int) -> Int {
  [1, 2, 5].first_where(step => step >= least) else (10 * round_step(least.ceil_div(10)))
}

expect [1, 3, 6, 10, 11, 200, 201].map(round_step) == [1, 5, 10, 10, 20, 200, 500]

pub fn Axes.x(self, date: Date) -> F64 { percent(date.day_number() - @start.day_number(), @days) }
pub fn Axes.y(self, stock: Int) -> F64 { percent(@top - stock, @top) }

fn percent(part: Int, whole: Int) -> F64 { (1000.0 * F64(part) / F64(whole)).round() / 10.0 }

pub fn Axes.path(self, points: [Point]) -> Text {
  points.map(point => "{@x(point.date).to_fixed(1)},{@y(point.stock).to_fixed(1)}").join(" ")
}

pub fn Axes.levels(self) -> List<Int> { List.filled_by(@top / @step + 1, i => i * @step) }

// The dates to label, which are a whole number of weeks apart.
pub fn Axes.dates(self) -> List<Date> {
  gap = 7 * (@days / (7 * max_dates) + 1)
  List.filled_by(@days / gap + 1, i => Date.from_day_number(@start.day_number() + i * gap))
}
