// The switches with which someone opts out of treats.
import ../../src/cupboard { ListedTreat }
import ../../src/tastes
import ./treat_icon { TreatIcon }

pub view TastesList(treats: [ListedTreat], opted_out: [Text]) {
  <section>
    <hgroup>
      <h2>"What you want a share of"</h2>
      <p>
        "Switch off what you never want, and the others will get more of it. A change counts from the next week that opens."
      </p>
    </hgroup>
    <ul class="tastes">
      for treat in treats {
        <Taste treat={treat} is_saved_as_wanted={not opted_out.has(treat.id)}/>
      }
    </ul>
  </section>
}

view Taste(treat: ListedTreat, is_saved_as_wanted: Bool) {
  live is_wanted = Server.tastes.set_wanted.pending_for(treat.id)?.is_wanted else is_saved_as_wanted

  <li class.unwanted={not @is_wanted}>
    <TreatIcon kind={treat.details.kind}/>
    <div>
      {treat.details.name}
      if remark(treat, @is_wanted) is some(text) { <small class="muted">{text}</small> }
    </div>
    <input
      type="checkbox"
      role="switch"
      aria-label="I want {treat.details.name}"
      checked={@is_wanted}
      on.change={Server.tastes.set_wanted(treat.id, checked)}
    />
  </li>
}

fn remark(treat: ListedTreat, is_wanted: Bool) -> Literal? {
  if not is_wanted { return "Opted out" }
  if treat.on_shelf == 0 { return "All gone" }
  share = treat.share else return "Not divided yet"
  if share.each == 0 and share.takers > 0 { "Too few for one each yet" } else { none }
}
