// Who had a treat's turns. A storekeeper sees them all, and a crew member only their own.
import locale
import time { Date }
import extra/data_table
import ../../src/turns { NamedTurn }
import ./person_label { PersonLabel }

pub view AllTurns(treat_id: Text) {
  live turns = Server.turns.list(treat_id)
  live columns = [
    data_table.column("monday", "Week"),
    data_table.column("name", "Whose turn"),
  ]
  live table =
    data_table.table(@turns, turn => "{turn.week} {turn.place}", @columns, default_sort: "-monday")

  <section class="turns">
    <h2>"Who had the turns"</h2>
    <data_table.Table table={@table} label="Turns">
      view cell(turn, field) {
        match field {
          "monday" => "{week_text(turn.week, turn.monday)}"
          else => <Holder turn={turn}/>
        }
      }
    </data_table.Table>
    if @table.page_count > 1 { <data_table.Footer table={@table}/> }
  </section>
}

view Holder(turn: NamedTurn) {
  if turn.email is some(email) {
    <PersonLabel name={turn.name} email={email}/>
  } else {
    <span class="muted">"Invitation withdrawn"</span>
  }
}

pub view OwnTurns(treat_id: Text) {
  live own = Server.turns.own(treat_id)

  <section class="turns">
    <h2>"Your turns"</h2>
    if @own is some(own) {
      if own.is_empty() { <p class="muted">"You haven't had one yet."</p> }
      <ul class="list">
        for turn in own.reversed() { <li>{week_text(turn.week, turn.monday)}</li> }
      </ul>
    }
  </section>
}

pub fn week_text(week: Int, monday: Date) -> Text {
  "Week {week}, {locale.date(monday, :month_and_day)}"
}
