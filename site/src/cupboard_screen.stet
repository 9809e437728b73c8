// Every treat in the cupboard.
import extra/data_table
import ../../src/cupboard
import ./layout { Shell }

view CupboardScreen() at "/" in Shell {
  live treats = await Server.cupboard.list()
  live columns = [
    data_table.column("details.name", "Treat"),
    data_table.column("on_shelf", "On the shelf"),
  ]
  live table = data_table.table(@treats, treat => treat.id, @columns, default_sort: "details.name")

  <header>
    <h1>"The cupboard"</h1>
  </header>
  <data_table.Table table={@table} label="Treats" empty="The cupboard is bare."/>
}
