// The sum behind each of the next week's allowances.
import extra/data_table
import ../../src/weeks { PlannedShare }
import ./treat_icon { TreatLink }
import ./turns_text { turns_text }

pub view PlanTable(shares: List<PlannedShare>) {
  live columns = [
    data_table.column("details.name", "Treat"),
    data_table.column("share.stock", "To divide"),
    data_table.column("share.weeks_left", "÷ weeks"),
    data_table.column("share.takers", "÷ people"),
    data_table.column("share.each", "Allowance"),
  ]
  live table = data_table.table(shares, row => row.id, @columns, default_sort: "details.name")

  <data_table.Table
    table={@table}
    label="Allowances"
    class="plan"
    empty="There's nothing to divide yet."
  >
    view cell(row, field) {
      match field {
        "details.name" => <TreatLink id={row.id} details={row.details}/>
        "share.each" => <strong class.muted={row.share.total() == 0}>
          {turns_text(row.share) else row.details.unit.amount(row.share.each)}
        </strong>
        else => "{@table.cell_text(row, field)}"
      }
    }
  </data_table.Table>
  if @table.page_count > 1 { <data_table.Footer table={@table}/> }
}
