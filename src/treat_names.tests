// One treat mustn't be entered twice, since each entry is divided separately.
import calls { Edit }
import test_tabs
import unicode
import server/members
import server/saved_state
import server/scenarios
import ../share/goods { Details }
import ./cupboard
import ./main { play }
import ./roles { Role }
import ./state { database, Person, Stocktake, Treat }
import ./station { add_treat, edit_treat, on_shelf, signed_in }

with scenarios

const taken = "The cupboard already has a treat with that name."

test "Tim Tams can't be entered again with other spaces, or with characters that show nothing" {
  play(() => {
    keeper = signed_in("admin")
    (fudge, tim_tams) = (add_treat(keeper, "Fudge", 100), add_treat(keeper, "Tim Tams", 40))
    for name in ["tim  tams", "Tim\u{A0}Tams", "Tim\tTams", "Tim Tams\u{200B}", "Tim Ta\u{AD}ms"] {
      expect add_treat(keeper, name, 5) fails e and e.message == taken
      expect edit_treat(keeper, fudge, it => { it.name = name }) fails e and e.message == taken
    }

    for name in ["TimTams", "Tim Tams 2"] { _ = add_treat(keeper, name, 5) }
    edit_treat(keeper, tim_tams, it => { it.name = "TIM TAMS" })
    expect keeper.send(Server.cupboard.list()).map(treat => Text(treat.details.name))
      == ["Fudge", "TIM TAMS", "TimTams", "Tim Tams 2"]
  })
}

// Saves what an earlier build would have accepted, and stops.
fn save_tim_tams_twice() {
  with saved_state.Store = database.open(state.store_options) {
    members.add_admin_from_env_with(
      "ADMIN_EMAIL",
      "ADMIN_PASSWORD",
      database,
      Role.admin.rank(),
      (draft, admin) => {
        draft.state.people.insert(admin.id, Person { name: "Admin" })
        for (id, name, found) in [("one", "Tim Tams", 40), ("two", "Tim  Tams", 25)] {
          draft.state.treats.insert(id, Treat { details: Details { name }, on_shelf: found })
          count = Stocktake { at: draft.tx.now, counter_id: admin.id, expected: 0, found, note: "" }
          draft.state.stocktakes.insert((id, "1"), count)
        }
      },
    )
  }
}

fn start_on_earlier_data() -> u8 {
  save_tim_tams_twice() catch _ { return 1 }
  main.main()
}

test "treats that were already saved under one name stay, and can be edited" with test_tabs {
  settings: [Str] = ["TZ=UTC0", "ADMIN_EMAIL=admin@example.com", "ADMIN_PASSWORD=a-password"]
  scenarios.run(start_on_earlier_data, settings: settings, () => {
    keeper = signed_in("admin")
    expect on_shelf(keeper, "one") == 40 and on_shelf(keeper, "two") == 25
    for id in ["one", "two"] {
      tab = keeper.open_tab("/cupboard/{id}")
      tab.click("Edit")
      tab.type("Kind", "Biscuits")
      tab.click("Save")
    }

    expect keeper.send(Server.cupboard.list()).map(treat => treat.details) == [
      Details { name: "Tim Tams", kind: :biscuits },
      Details { name: "Tim  Tams", kind: :biscuits },
    ]
    expect add_treat(keeper, "Tim   Tams", 5) fails e and e.message == taken
    expect edit_treat(keeper, "two", it => { it.name = "TIM  TAMS" }) fails e and e.message == taken
    edit_treat(keeper, "two", it => { it.name = "Dark Tim Tams" })
  })
}

// Someone who reads these can tell each from the others.
table Reading   | words: Str {
  tim_tams      | "tim tams"
  timtams       | "timtams"
  tim_tam_s     | "tim tam s"
  pate          | "pate"
  accented_pate | "pâté"
}

table Space      | text: Str {
  plain          | " "
  tab            | "\t"
  line_feed      | "\n"
  next_line      | "\u{85}"
  no_break       | "\u{A0}"
  thin           | "\u{2009}"
  line_separator | "\u{2028}"
  braille_blank  | "\u{2800}"
  ideographic    | "\u{3000}"
}

table Invisible      | text: Str {
  null               | "\u{0}"
  delete             | "\u{7F}"
  soft_hyphen        | "\u{AD}"
  grapheme_joiner    | "\u{34F}"
  zero_width_space   | "\u{200B}"
  joiner             | "\u{200D}"
  left_to_right_mark | "\u{200E}"
  word_joiner        | "\u{2060}"
  hangul_filler      | "\u{3164}"
  variation_selector | "\u{FE0F}"
  byte_order_mark    | "\u{FEFF}"
  annotation_anchor  | "\u{FFF9}"
  object_placeholder | "\u{FFFC}"
  tag                | "\u{E0041}"
}

// A way to type a name that doesn't change how it reads. `at` picks one of its characters.
type Quirk =
  | space_before(Space)
  | space_after(Space)
  | other_spaces(Space)
  | doubled_spaces(Space)
  | capital(at: u8)
  | accents_apart
  | invisible(at: u8, which: Invisible)

type Attempt { reading: Reading, quirks: [Quirk; 3], is_rename: Bool }

fn Attempt.name(self) -> Text {
  var name = Text(@reading.words)
  for quirk in @quirks {
    var letters = name.chars.map(letter => Text("{letter}"))
    match quirk {
      :space_before(space) => letters.insert(0, space.text)
      :space_after(space) => letters.push(space.text)
      :other_spaces(space) => letters = letters.map(it => it.replace(" ", space.text))
      :doubled_spaces(space) => letters = letters.map(it => it.replace(" ", " {space.text}"))
      :capital(at) =>
        letters[Int(at) % letters.size] = unicode.upper(letters[Int(at) % letters.size])
      :accents_apart => letters = letters.map(it => unicode.nfd(it))
      :invisible(at, which) => letters.insert(Int(at) % (letters.size + 1), which.text)
    }

    name = letters.join("")
  }

  name
}

// Each attempt adds a treat, or renames the one that began as Fudge.
test "a name is refused exactly when it reads the same as another treat's" (
  attempts: [Attempt; 12],
) {
  set_time_limit(2m)
  play(() => {
    keeper = signed_in("admin")
    fudge = add_treat(keeper, "Fudge", 100)
    var added = List<Reading>()
    var renamed_to: Reading? = none
    for attempt in attempts {
      Attempt { reading, is_rename, .. } = attempt
      if is_rename and added.has(reading) {
        expect edit_treat(keeper, fudge, it => { it.name = attempt.name() }) fails e
          and e.message == taken
      } else if is_rename {
        edit_treat(keeper, fudge, it => { it.name = attempt.name() })
        renamed_to = reading
      } else if added.has(reading) or renamed_to == reading {
        expect add_treat(keeper, attempt.name(), 5) fails e and e.message == taken
      } else {
        _ = add_treat(keeper, attempt.name(), 5)
        added.push(reading)
      }
    }
  })
}
