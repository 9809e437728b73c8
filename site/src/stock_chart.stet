// A chart of one treat's stock, from the first week to the first flight.
import locale
import time { Date }
import ../../share/forecast { Outlook }
import ../../share/goods { Unit }
import ../../share/rationing
import ../../src/cupboard { TreatStory }
import ./chart_axes { Axes, Point }
import ./forecast_table { ForecastTable }

pub view StockChart(story: TreatStory, first_flight: Date) {
  live outlook = story.treat.outlook
  live unit = story.treat.details.unit
  live shows_pace = @outlook.shows_pace()
  live full = points_ahead(@outlook, first_flight, left_at_full_shares(@outlook))
  live paced = points_ahead(@outlook, first_flight, left_at_pace(@outlook))
  live past =
    story.weeks.map(week => Point { date: week.monday, stock: week.share.stock }) + @full[..1]
  live axes = Axes.around(@past + @full + [Point { date: first_flight, stock: 0 }])

  <figure>
    <svg
      class="chart"
      role="img"
      aria-label="The stock of {story.treat.details.name}, week by week"
    >
      <Grid axes={@axes}/>
      <line
        class="flight"
        x1="{@axes.x(first_flight)}%"
        x2="{@axes.x(first_flight)}%"
        y1="-4"
        y2="100%"
      />
      <text
        class="flight-label"
        class.early={@axes.x(first_flight) < 50.0}
        x="{@axes.x(first_flight)}%"
        y="-12"
      >
        "First flight, {locale.date(first_flight, :month_and_day)}"
      </text>

      // The lines stretch with the chart, while the dots and the words keep their shape.
      <svg viewBox="0 0 100 100" preserveAspectRatio="none">
        <polygon points="0,100 {@axes.path(@past)} {@axes.x(@full[0].date)},100"/>
        <polyline class="full" points={@axes.path(@full)}/>
        if @shows_pace { <polyline class="paced" points={@axes.path(@paced)}/> }
        <polyline class="past" points={@axes.path(@past)}/>
      </svg>
      <Dots class="full" axes={@axes} points={@full[1..]} unit={@unit}/>
      if @shows_pace {
        <Dots class="paced" axes={@axes} points={@paced[1..]} unit={@unit}/>
      }
      <Dots class="past" axes={@axes} points={@past} unit={@unit}/>
    </svg>
    <figcaption>
      <span class="past">"Left to divide so far"</span>
      if @shows_pace and @paced.last() is some(end) {
        <span class="paced">"At the crew's pace: {@unit.amount(end.stock)} left over"</span>
      }
      if @full.last() is some(end) {
        <span class="full">"If every allowance is taken: {@unit.amount(end.stock)} left over"</span>
      }
    </figcaption>
  </figure>
  <ForecastTable paced={@paced} full={@full} has_pace={@shows_pace}/>
}

view Grid(axes: Axes) {
  for level in axes.levels() {
    <line class="grid" x1="0" x2="100%" y1="{axes.y(level)}%" y2="{axes.y(level)}%"/>
    <text class="level" x="-8" y="{axes.y(level)}%">{level.with_commas()}</text>
  }
  for date in axes.dates() key date.day_number() {
    <text class="date" x="{axes.x(date)}%" y="100%" dy="20">
      {locale.date(date, :month_and_day)}
    </text>
  }
}

view Dots(axes: Axes, points: [Point], unit: Unit, ...g) {
  <g ...>
    for i, point in points key i {
      <circle
        cx="{axes.x(point.date)}%"
        cy="{axes.y(point.stock)}%"
        r="2.5"
        data-tip="{locale.date(point.date, :month_and_day)}: {unit.amount(point.stock)}"
      />
    }
  </g>
}

// Each of these lists has the stock as the next week opens, and then after each week.
fn left_at_pace(outlook: Outlook) -> List<Int> {
  List.filled_by(outlook.weeks_left + 1, weeks => Int(outlook.left_at_pace(weeks)))
}

fn left_at_full_shares(outlook: Outlook) -> List<Int> {
  var left: List<Int> = [outlook.stock]
  for share in outlook.full_shares() { left.push(share.stock - share.total()) }
  left
}

// The flight cuts the last week short.
fn points_ahead(outlook: Outlook, first_flight: Date, stocks: [Int]) -> List<Point> {
  List.filled_by(stocks.size, weeks => {
    monday = rationing.monday_after(outlook.monday, weeks)
    date = if weeks > 0 and monday > first_flight { first_flight } else { monday }
    Point { date, stock: stocks[weeks] }
  })
}
