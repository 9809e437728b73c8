// Every treat in the cupboard.
import extra/data_table
import ../../src/cupboard
import ./layout { Layout }

view CupboardScreen() at "/" in Layout {
  live treats = await Server.cupboard.list()
  live columns = [
    data_table.column("details.name", "Treat"),
    data_table.column("on_shelf", "On the shelf"),
  ]
  live table = data_table.table(@treats, treat => treat.id, @columns, default_sort: "details.name")

  <header>
    <h1>"The cupboard"</h1>
    <button on.click={Server.sign_out("/")}>"Sign out"</button>
  </header>
  <data_table.Table table={@table} label="Treats" empty="The cupboard is bare."/>
}
