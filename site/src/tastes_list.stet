// The switches with which someone opts out of treats.
import ../../src/cupboard { ListedTreat }
import ../../src/tastes
import ./treat_icon { TreatIcon }

// `opted_out` and `own_turns` have treats' ids.
pub view TastesList(treats: [ListedTreat], opted_out: [Text], own_turns: [Text]) {
  <section>
    <hgroup>
      <h2>"What you want a share of"</h2>
      <p>
        "Switch off what you never want, and the others will get more of it. A change counts from the next week that opens."
      </p>
    </hgroup>
    <ul class="tastes">
      for treat in treats {
        <Taste
          treat={treat}
          is_saved_as_wanted={not opted_out.has(treat.id)}
          has_turn={own_turns.has(treat.id)}
        />
      }
    </ul>
  </section>
}

view Taste(treat: ListedTreat, is_saved_as_wanted: Bool, has_turn: Bool) {
  live is_wanted = Server.tastes.set_wanted.pending_for(treat.id)?.is_wanted else is_saved_as_wanted

  <li class.unwanted={not @is_wanted}>
    <TreatIcon kind={treat.details.kind}/>
    <div>
      {treat.details.name}
      if remark(treat, @is_wanted, has_turn) is some(text) { <small class="muted">{text}</small> }
    </div>
    <input
      type="checkbox"
      role="switch"
      aria-label="I want {treat.details.name}"
      checked={@is_wanted}
      on.change={Server.tastes.set_wanted(treat.id, checked)}
    />
  </li>
}

fn remark(treat: ListedTreat, is_wanted: Bool, has_turn: Bool) -> Literal? {
  if not is_wanted { return "Opted out" }
  if treat.on_shelf == 0 { return "All gone" }
  share = treat.share else return "Not divided yet"
  if share.each > 0 or share.takers == 0 or has_turn { return none }
  if share.turns() > 0 { return "Not your turn this week" }
  if share.by_turns { return "No turns yet" }

  // With fewer units than people, waiting can't help.
  if treat.outlook.stock < treat.outlook.takers { return "Too few for one each" }
  "Too few for one each yet"
}
