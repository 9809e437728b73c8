// The sum behind each of the next week's allowances.
import extra/data_table
import ../../src/weeks { PlannedShare }
import ./allowance_text
import ./treat_icon { TreatLink }

pub view PlanTable(shares: List<PlannedShare>) {
  live columns = [data_table.column("details.name", "Treat")] + allowance_text.sum_columns()
  live table = data_table.table(shares, row => row.id, @columns, default_sort: "details.name")

  <data_table.Table
    table={@table}
    label="Allowances"
    class="plan"
    empty="There's nothing to divide yet."
  >
    view cell(row, field) {
      match field {
        "details.name" => <TreatLink id={row.id} details={row.details}/>
        "share.each" => <strong class.muted={row.share.total() == 0}>
          {allowance_text.in_plan(row.share, row.details.unit)}
        </strong>
        else => "{@table.cell_text(row, field)}"
      }
    }
  </data_table.Table>
  if @table.page_count > 1 { <data_table.Footer table={@table}/> }
}
