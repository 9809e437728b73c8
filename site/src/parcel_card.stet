// An order that's waiting to be handed out.
import avatar { Avatar }
import calls
import icons { Icon }
import widgets/dialog
import ../../src/counter { Parcel }
import ./treat_icon { TreatIcon }

pub view ParcelCard(name: Str, parcel: Parcel, open_week: Int) {
  live decision = calls.deciding_on(parcel)

  <article class="card parcel">
    <h3 class="row">
      <Avatar name={name}/>
      <span>{name}</span>
      if parcel.order.week != open_week {
        <span class="badge warning end">"Week {parcel.order.week}"</span>
      }
    </h3>
    <ul>
      for line in parcel.lines {
        <li>
          <TreatIcon kind={line.details.kind}/>
          <span>{line.details.name}</span>
          if line.available < line.waiting {
            <small class="danger">"Only {line.available} left"</small>
          }
          <strong>{line.details.unit.amount(line.waiting)}</strong>
        </li>
      }
    </ul>
    <div class="row">
      <CancelButton parcel={parcel} whose="{name}'s"/>
      <button
        class="primary end"
        aria-label="Hand out {name}'s order"
        on.click={await Server.counter.hand_out(@decision.seen)}
      >
        <Icon name={icons.check}/>"Hand out"
      </button>
    </div>
  </article>
}

pub view CancelButton(parcel: Parcel, whose: Str) {
  live decision = calls.deciding_on(parcel)
  live label = "Cancel {whose} order for week {parcel.order.week}"

  <button
    class="ghost"
    aria-label={@label}
    on.click={
      detail = "What hasn't been handed out goes back to the store."
      if await dialog.confirm(
        "{@label}?",
        detail: detail,
        accept: "Cancel it",
        decline: "Keep it",
        is_destructive: true,
      ) {
        await Server.counter.cancel(@decision.seen)
      }
    }
  >
    "Cancel order"
  </button>
}
