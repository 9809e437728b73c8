// The figures behind a chart's forecast, for anyone who can't point at its dots.
import fields
import locale
import time { Date }
import extra/data_table
import ./chart_axes { Point }

data Row { date: Date, paced: Int, full: Int }

Row is fields.Fields

// The two lines have the same dates.
pub view ForecastTable(paced: [Point], full: [Point], has_pace: Bool) {
  live rows = List.filled_by(full.size, i => Row {
    date: full[i].date,
    paced: paced[i].stock,
    full: full[i].stock,
  })

  live columns = [
    data_table.column("date", "Left on"),
    data_table.column("paced", "At the crew's pace"),
    data_table.column("full", "If every allowance is taken"),
  ].filter(column => has_pace or column.field != "paced")
  live table = data_table.table(@rows, row => "{row.date}", @columns, default_sort: "date")

  <details>
    <summary>"The forecast in figures"</summary>
    <data_table.Table table={@table} label="Weeks ahead">
      view cell(row, field) {
        match field {
          "date" => "{locale.date(row.date, :month_and_day)}"
          else => "{@table.cell_text(row, field)}"
        }
      }
    </data_table.Table>
    if @table.page_count > 1 { <data_table.Footer table={@table}/> }
  </details>
}
