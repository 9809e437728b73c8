// Where the storekeeper hands out orders.
import calls
import locale
import text_search
import widgets/toasts
import ../../src/counter { NamedParcel, NamedReceipt, ParcelLine }
import ../../src/cupboard
import ../../src/season
import ./layout { Shell }
import ./parcel_card { ParcelCard }
import ./person_label { PersonLabel, person_text }
import ./second_press { Covers, without_second_press }
import ./shortage_alert { ShortageAlert }
import ./treat_icon { TreatAmount }

view CounterScreen(edit search: Text = "") at "/counter" in Shell {
  live winter = await Server.season.get()
  live parcels = await Server.counter.waiting()
  live receipts = await Server.counter.handed_out()
  live treats = await Server.cupboard.list()
  live found = @parcels.filter(named => is_match(named.name, named.email, @search))

  <title>"The counter"</title>
  <header>
    <hgroup>
      <h1>"The counter"</h1>
      <p>"{@parcels.size.with_noun("order")} to hand out"</p>
    </hgroup>
    <input
      type="search"
      aria-label="Find a name or address"
      placeholder="Find a name or address"
      value={edit @search}
    />
  </header>
  for treat in @treats { <ShortageAlert treat={treat}/> }
  if @parcels.is_empty() {
    <p class="empty">"Nobody is waiting. Orders appear here as they're placed."</p>
  } else {
    <details class="pick-list">
      <summary>"What to fetch from the store"</summary>
      <ul class="amounts">
        for line in totals(@parcels) {
          <TreatAmount details={line.details} quantity={line.waiting}/>
        }
      </ul>
    </details>
    if @found.is_empty() {
      <p class="empty">"Nobody with that name or address is waiting."</p>
    }
    <div class="parcels">
      for named in @found key "{named.parcel.order.week} {named.parcel.order.person_id}" {
        <ParcelCard
          name={named.name}
          email={named.email}
          parcel={named.parcel}
          open_week={@winter.week}
        />
      }
    </div>
  }
  if not @receipts.is_empty() {
    <section>
      <h2>"Handed out in the last seven days"</h2>
      <ul class="list receipts">
        for named in @receipts.filter(it => is_match(it.name, it.email, @search))
            key "{named.receipt.order.week} {named.receipt.order.person_id}" {
          <ReceiptRow named={named}/>
        }
      </ul>
    </section>
  }
  <Covers/>
}

fn is_match(name: Str, email: Str, search: Str) -> Bool {
  text_search.contains(name, search) or text_search.contains(email, search)
}

// Adds up what's waiting of each treat.
fn totals(parcels: [NamedParcel]) -> List<ParcelLine> {
  var by_treat = Map<Text, ParcelLine>()
  for line in parcels.flat_map(named => named.parcel.lines) {
    by_treat.get_or_insert(line.treat_id, ParcelLine { ..line, waiting: 0 }).waiting += line.waiting
  }

  by_treat.values().sorted_by(line => line.treat_id[..])
}

view ReceiptRow(named: NamedReceipt) {
  live decision = calls.deciding_on(named.receipt)
  live person = person_text(named.name, named.email)

  fn undo() {
    news = "Undid the hand-out to {@person}"
    await Server.counter.undo(@decision.seen)
    toasts.show(news, kind: :success)
  }

  <li>
    <div>
      <PersonLabel name={named.name} email={named.email}/>
      <small>
        {named.receipt.lines.map(line => "{line.quantity} × {line.details.name}").join(", ")}
      </small>
    </div>
    <small class="muted wide-only">{locale.date_time(named.receipt.at)}</small>
    <button
      class="ghost small"
      aria-label="Undo the hand-out to {@person}"
      on.click={await without_second_press(event, () => await undo())}
    >
      "Undo"
    </button>
  </li>
}
