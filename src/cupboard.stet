// What's in the cupboard.
import calls
import fields
import unicode
import server/backend { Staff, Tx, User }
import ../share/goods { Count, Details }
import ./state { State, Treat }

pub data ListedTreat { key id: Text, details: Details, on_shelf: Int }

pub ListedTreat is fields.Fields

export query list(_: User, db: State) -> List<ListedTreat> {
  db.treats.all()
    .to_list()
    .map(((id, treat)) => ListedTreat { id, details: treat.details, on_shelf: treat.on_shelf })
}

export mutation add(_: Staff, edit db: State, edit tx: Tx, details: Details, count: Count) -> Text {
  id = tx.new_id()
  check_name_is_free(db, id, details.name)
  db.treats.insert(id, Treat { details, on_shelf: count })
  id
}

fn check_name_is_free(db: State, id: Str, name: Str) {
  for row in db.treats.all() {
    if row.key() != id and unicode.name_key(row.value().details.name) == unicode.name_key(name) {
      fail calls.invalid("The cupboard already has a treat with that name.", field: "name")
    }
  }
}
