// An order that's waiting to be handed out.
import avatar { Avatar }
import calls
import icons { Icon }
import widgets/dialog
import widgets/toasts
import ../../src/counter { Parcel }
import ./person_label { PersonLabel, person_text }
import ./second_press { without_second_press }
import ./treat_icon { TreatIcon }

pub view ParcelCard(name: Str, email: Str, parcel: Parcel, open_week: Int) {
  live decision = calls.deciding_on(parcel)
  live person = person_text(name, email)

  fn hand_out() {
    part = if parcel.lines.any(line => line.available < line.waiting) { "part of " } else { "" }
    news = "Handed out {part}the order from {@person}"
    await Server.counter.hand_out(@decision.seen)
    toasts.show(news, kind: :success)
  }

  <article class="card parcel">
    <h3 class="row">
      <Avatar name={name}/>
      <PersonLabel name={name} email={email}/>
      if parcel.order.week != open_week {
        <span class="badge warning end">"Week {parcel.order.week}"</span>
      }
    </h3>
    <ul>
      for line in parcel.lines {
        <li>
          <TreatIcon kind={line.details.kind}/>
          <span>{line.details.name}</span>
          if line.available < line.waiting {
            <small class="danger">"Only {line.available} left"</small>
          }
          <strong>{line.details.unit.amount(line.waiting)}</strong>
        </li>
      }
    </ul>
    <div class="row">
      <CancelButton
        parcel={parcel}
        label="Cancel the week {parcel.order.week} order from {@person}"
      />
      <button
        class="primary end"
        aria-label="Hand out the order from {@person}"
        on.click={await without_second_press(event, () => await hand_out())}
      >
        <Icon name={icons.check}/>"Hand out"
      </button>
    </div>
  </article>
}

pub view CancelButton(parcel: Parcel, label: Str) {
  live decision = calls.deciding_on(parcel)

  <button
    class="ghost"
    aria-label={label}
    on.click={
      detail = "What hasn't been handed out goes back to the store."
      if await dialog.confirm(
        "{label}?",
        detail: detail,
        accept: "Cancel it",
        decline: "Keep it",
        is_destructive: true,
      ) {
        await Server.counter.cancel(@decision.seen)
      }
    }
  >
    "Cancel order"
  </button>
}
