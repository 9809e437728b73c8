// Every treat in the cupboard.
import icons { Icon }
import extra/data_table
import ../../src/account
import ../../src/cupboard
import ./layout { Shell }
import ./stock_forms { AddDialog }
import ./treat_icon { TreatLink }

view CupboardScreen() at "/cupboard" in Shell {
  live me = await Server.account.me()
  live treats = await Server.cupboard.list()
  live columns = [
    data_table.column("details.name", "Treat"),
    data_table.column("on_shelf", "On the shelf"),
  ]
  live table = data_table.table(@treats, treat => treat.id, @columns, default_sort: "details.name")
  var is_adding = false

  <title>"The cupboard"</title>
  <header>
    <h1>"The cupboard"</h1>
    if @me.keeps_store {
      <button class="primary" on.click={@is_adding = true}>
        <Icon name={icons.plus}/>"Add treats"
      </button>
    }
  </header>
  <data_table.Table table={@table} label="Treats" empty="No treats have been entered yet.">
    view cell(treat, field) {
      match field {
        "details.name" => <TreatLink id={treat.id} details={treat.details}/>
        else => "{treat.details.unit.amount(treat.on_shelf)}"
      }
    }
  </data_table.Table>
  if @table.page_count > 1 { <data_table.Footer table={@table}/> }
  if @is_adding { <AddDialog on.close={@is_adding = false}/> }
}
