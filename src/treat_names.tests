// One treat mustn't be entered twice, since each entry is divided separately.
import calls { Edit }
import server/scenarios { TestClient }
import ../share/goods { Details }
import ./account { signed_in }
import ./cupboard
import ./main { play }
import ./stock { add_treat }

with scenarios

const taken = "The cupboard already has a treat with that name."

fn rename_treat(keeper: TestClient, id: Str, name: Str) {
  details = keeper.send(Server.cupboard.story(id)).treat.details
  _ = keeper.send(Server.stock.describe(id, Edit.of(details, Details { ..details, name })))
}

test "Tim Tams can't be entered again with other spaces, or with characters that show nothing" {
  play(() => {
    keeper = signed_in("admin")
    (fudge, tim_tams) = (add_treat(keeper, "Fudge", 100), add_treat(keeper, "Tim Tams", 40))
    for name in ["tim  tams", "Tim\u{A0}Tams", "Tim\tTams", "Tim Tams\u{200B}", "Tim Ta\u{AD}ms"] {
      expect add_treat(keeper, name, 5) fails e and e.message == taken
      expect rename_treat(keeper, fudge, name) fails e and e.message == taken
    }

    for name in ["TimTams", "Tim Tams 2"] { _ = add_treat(keeper, name, 5) }
    rename_treat(keeper, tim_tams, "TIM TAMS")
    expect keeper.send(Server.cupboard.list()).map(treat => Text(treat.details.name))
      == ["Fudge", "TIM TAMS", "TimTams", "Tim Tams 2"]
  })
}
