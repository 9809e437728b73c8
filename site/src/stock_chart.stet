// A chart of one treat's stock, from the first week to the first flight.
import locale
import time { Date }
import ../../share/goods { Unit }
import ../../src/cupboard { TreatStory }
import ./chart_axes { Axes, Point }
import ./forecast_lines { forecast_lines }
import ./forecast_table { ForecastTable }

pub view StockChart(story: TreatStory, first_flight: Date) {
  live unit = story.treat.details.unit
  live lines = forecast_lines(story.treat.outlook, first_flight)
  live ahead = @lines.flat_map(line => line.points)
  live past =
    story.weeks.map(week => Point { date: week.monday, stock: week.share.stock }) + @ahead[..1]
  live axes = Axes.around(@past + @ahead + [Point { date: first_flight, stock: 0 }])

  <figure>
    <svg
      class="chart"
      role="img"
      aria-label="The stock of {story.treat.details.name}, week by week"
    >
      <Grid axes={@axes}/>
      <line
        class="flight"
        x1="{@axes.x(first_flight)}%"
        x2="{@axes.x(first_flight)}%"
        y1="-4"
        y2="100%"
      />
      <text
        class="flight-label"
        class.early={@axes.x(first_flight) < 50.0}
        x="{@axes.x(first_flight)}%"
        y="-12"
      >
        "First flight, {locale.date(first_flight, :month_and_day)}"
      </text>

      // The lines stretch with the chart, while the dots and the words keep their shape. They're
      // drawn in reverse, so that the first in the caption is on top.
      <svg viewBox="0 0 100 100" preserveAspectRatio="none">
        <polygon points="0,100 {@axes.path(@past)} {@axes.x(@ahead[0].date)},100"/>
        for line in reverse @lines {
          <polyline class={line.basis.name} points={@axes.path(line.points)}/>
        }
        <polyline class="past" points={@axes.path(@past)}/>
      </svg>
      for line in reverse @lines {
        <Dots class={line.basis.name} axes={@axes} points={line.points[1..]} unit={@unit}/>
      }
      <Dots class="past" axes={@axes} points={@past} unit={@unit}/>
    </svg>
    <figcaption>
      <span class="past">"Left to divide so far"</span>
      for line in @lines {
        end = line.points.last() else continue
        <span class={line.basis.name}>
          "{line.basis.label}: {@unit.amount(end.stock)} left over"
        </span>
      }
    </figcaption>
  </figure>
  <ForecastTable lines={@lines}/>
}

view Grid(axes: Axes) {
  for level in axes.levels() {
    <line class="grid" x1="0" x2="100%" y1="{axes.y(level)}%" y2="{axes.y(level)}%"/>
    <text class="level" x="-8" y="{axes.y(level)}%">{level.with_commas()}</text>
  }
  for date in axes.dates() key date.day_number() {
    <text class="date" x="{axes.x(date)}%" y="100%" dy="20">
      {locale.date(date, :month_and_day)}
    </text>
  }
}

view Dots(axes: Axes, points: [Point], unit: Unit, ...g) {
  <g ...>
    for i, point in points key i {
      <circle
        cx="{axes.x(point.date)}%"
        cy="{axes.y(point.stock)}%"
        r="2.5"
        data-tip="{locale.date(point.date, :month_and_day)}: {unit.amount(point.stock)}"
      />
    }
  </g>
}
