// The storekeeper's dialogs for adding, editing and counting a treat, and taking some out.
import calls
import editing { Draft }
import widgets/dialog
import widgets/toasts
import ../../share/goods { Amount, Details, Kind, Unit }
import ../../src/cupboard { ListedTreat }
import ../../src/stock
import ./layout { Field }

// This stays open after a save, since a whole cupboard is entered at one sitting.
pub view AddDialog(on.close) {
  var draft = Draft<Details>.blank()

  <dialog.Dialog aria-label="New treat" on.close={on.close()}>
    <form
      edits={edit @draft}
      key="new"
      on.submit={
        _ = await Server.stock.add(form)
        toasts.show("{@draft.name.text()} is in the cupboard.", kind: :success)
        form.reset()
        Window.focus("treat-name")
      }
    >
      <h2>"Add a treat"</h2>
      <DetailsFields details={edit @draft}/>
      <Field label="How many there are" name="count" inputmode="numeric" required/>
      <footer>
        <button type="button" on.click={on.close()}>"Done"</button>
        <button class="primary">"Add"</button>
      </footer>
    </form>
  </dialog.Dialog>
}

pub view EditDialog(treat: ListedTreat, on.close) {
  var draft = Draft.of(treat.details)

  <dialog.Dialog aria-label="Edit a treat" on.close={on.close()}>
    <form
      edits={edit @draft}
      key={treat.id}
      on.submit={
        await Server.stock.describe(treat.id, form)
        on.close()
      }
    >
      <h2>"Edit {treat.details.name}"</h2>
      <DetailsFields details={edit @draft}/>
      <footer>
        <button type="button" on.click={on.close()}>"Cancel"</button>
        <button class="primary">"Save"</button>
      </footer>
    </form>
  </dialog.Dialog>
}

view DetailsFields(edit details: Draft<Details>) {
  <div>
    <label>"Name" <input id="treat-name" value={edit @details.name} required autofocus/></label>
  </div>
  <label>
    "Kind"
    <select value={edit @details.kind}>
      for kind in Kind.all { <option value={kind.name}>{kind.label}</option> }
    </select>
  </label>
  <label>
    "Counted in"
    <select value={edit @details.unit}>
      for unit in Unit.all { <option value={unit.name}>{unit.plural}</option> }
    </select>
  </label>
  <small class="muted">
    "Allowances are whole units, so pick the smallest that you'd hand out."
  </small>
  <label>
    <input type="checkbox" checked={edit @details.by_turns}/>
    "Share by turns when there's too little for one each"
  </label>
}

pub view CountDialog(treat: ListedTreat, on.close) {
  live decision = calls.deciding_on(Amount { count: treat.on_shelf, unit: treat.details.unit })

  <dialog.Dialog aria-label="Count a treat" on.close={on.close()}>
    <form
      on.submit={
        await Server.stock.recount(treat.id, @decision.seen, form)
        on.close()
      }
    >
      <h2>"Count {treat.details.name}"</h2>
      <p class="muted">
        "There should be {treat.details.unit.amount(treat.on_shelf)}, including any that are set aside for orders. "
        "A count doesn't change this week's allowances."
      </p>
      <Field label="How many there are" name="count" inputmode="numeric" required autofocus/>
      <Field label="Note for the crew" name="note" placeholder="Optional"/>
      <footer>
        <button type="button" on.click={on.close()}>"Cancel"</button>
        <button class="primary">"Save count"</button>
      </footer>
    </form>
  </dialog.Dialog>
}

pub view TakeOutDialog(treat: ListedTreat, on.close) {
  live decision = calls.deciding_on(treat.details.unit)

  <dialog.Dialog aria-label="Take out a treat" on.close={on.close()}>
    <form
      on.submit={
        await Server.stock.take_out(treat.id, @decision.seen, form)
        on.close()
      }
    >
      <h2>"Take out some {treat.details.name}"</h2>
      <p class="muted">
        "The shelf has {treat.details.unit.amount(treat.on_shelf)}. Any that are promised to the crew have to stay. "
        "Everyone will see how many you took, and what for."
      </p>
      <Field label="How many" name="quantity" inputmode="numeric" required autofocus/>
      <Field label="What for" name="reason" required/>
      <footer>
        <button type="button" on.click={on.close()}>"Cancel"</button>
        <button class="primary">"Take out"</button>
      </footer>
    </form>
  </dialog.Dialog>
}
