// The lines that a treat's chart draws into the weeks ahead.
import time { Date }
import ../../share/forecast { Outlook, Pace }
import ../../share/rationing
import ./chart_axes { Point }

// What a line supposes. Its name is also its class in the chart, and its field in the table.
pub table Basis | label: Str {
  paced         | "At the crew's pace"
  full          | "If every allowance is taken"
}

// `points` has the stock as the next week opens, and then after each week.
pub data ForecastLine { key basis: Basis, points: List<Point> }

// There's always at least one. They start at the same point, and have the same dates.
pub fn forecast_lines(outlook: Outlook, first_flight: Date) -> List<ForecastLine> {
  full = points_ahead(outlook, first_flight, left_at_full_shares(outlook))
  var lines: List<ForecastLine> = [ForecastLine { basis: :full, points: full }]
  if outlook.charted_pace() is some(pace) {
    paced = points_ahead(outlook, first_flight, left_at_pace(outlook, pace))
    lines.insert(0, ForecastLine { basis: :paced, points: paced })
  }

  lines
}

fn left_at_pace(outlook: Outlook, pace: Pace) -> List<Int> {
  List.filled_by(outlook.weeks_left + 1, weeks => Int(pace.left_after(outlook.stock, weeks)))
}

fn left_at_full_shares(outlook: Outlook) -> List<Int> {
  var left: List<Int> = [outlook.stock]
  for share in outlook.full_shares() { left.push(share.stock - share.total()) }
  left
}

// The flight cuts the last week short.
fn points_ahead(outlook: Outlook, first_flight: Date, stocks: [Int]) -> List<Point> {
  List.filled_by(stocks.size, weeks => {
    monday = rationing.monday_after(outlook.monday, weeks)
    date = if weeks > 0 and monday > first_flight { first_flight } else { monday }
    Point { date, stock: stocks[weeks] }
  })
}
