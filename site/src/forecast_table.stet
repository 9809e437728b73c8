// The figures behind a chart's forecast, for anyone who can't point at its dots.
import fields
import locale
import time { Date }
import extra/data_table
import ./forecast_lines { Basis, ForecastLine }

// A figure is none if the chart has no such line, and then it has no column.
data Row { date: Date, paced: Int?, full: Int? }

Row is fields.Fields

pub view ForecastTable(lines: [ForecastLine]) {
  fn stock(basis: Basis, week: Size) -> Int? {
    (try lines.first_where(line => line.basis == basis)).points[week].stock
  }

  live rows = List.filled_by(lines[0].points.size, week => Row {
    date: lines[0].points[week].date,
    paced: stock(:paced, week),
    full: stock(:full, week),
  })

  live columns = [data_table.column("date", "Left on")]
    + lines.map(line => data_table.column(line.basis.name, line.basis.label))
  live table = data_table.table(@rows, row => "{row.date}", @columns, default_sort: "date")

  <details>
    <summary>"The forecast in figures"</summary>
    <data_table.Table table={@table} label="Weeks ahead">
      view cell(row, field) {
        match field {
          "date" => "{locale.date(row.date, :month_and_day)}"
          else => "{@table.cell_text(row, field)}"
        }
      }
    </data_table.Table>
    if @table.page_count > 1 { <data_table.Footer table={@table}/> }
  </details>
}
