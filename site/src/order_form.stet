// The form in which someone orders their week's treats.
import drafts
import editing { Draft }
import icons { Icon }
import notices { Notices }
import ../../share/goods { Count }
import ../../src/orders { Line, Order, Portion }
import ./treat_icon { TreatLink }

pub view OrderForm(order: Order) {
  live saved = order.lines.map(line => Portion { treat_id: line.treat_id, quantity: line.ordered })
  var draft = Draft.of(@saved)
  live is_changed = @draft.value() != @saved

  fn line_of(portion: Draft<Portion>) -> Line? {
    order.lines.first_where(line => line.treat_id == portion.treat_id.value())
  }

  fn choose_everything() {
    for i in 0..@draft.size {
      if line_of(@draft[i]) is some(line) { @draft[i].quantity.set(line.allowance) }
    }
  }

  // Stet only focuses a field that stops the form, which can leave the reason under the basket.
  action show_stopped_field() {
    restart if running

    _ = await Window.next_frame()  // The message is drawn after the handler has ended.
    (id, _) = Window.find(".stepper:has(.field-error)", "id").first() else return
    Window.scroll_to(id)
  }

  <form
    class="order"
    edits={edit @draft}
    key={order.week}
    on.submit={
      _showing = on_exit(() => show_stopped_field())
      await Server.orders.place(order.week, form)
    }
  >
    <div class="shelf">
      for i, portion in @draft {
        line = line_of(portion) else continue
        <TreatCard line={line} quantity={edit @draft[i].quantity}/>
      }
    </div>
    <drafts.Autosave name="order {order.week}"/>
    <div class="basket card row">
      <Notices fields_shown_elsewhere class="form-error"/>
      <p role="status" class.warning={@is_changed}>
        if @is_changed { "You have changes that aren't saved." } else { {progress(order)} }
      </p>
      <button type="button" class="ghost" on.click={choose_everything()}>"Choose it all"</button>
      <button class="primary">"Save order"</button>
    </div>
  </form>
}

fn progress(order: Order) -> Text {
  waiting = order.lines.sum(line => line.ordered - line.handed_out)
  if waiting > 0 {
    return "Your order is in, with {waiting.with_noun("treat")} to collect."
  }

  if order.lines.any(line => line.handed_out > 0) { return "Your order has been handed out." }
  "You haven't ordered anything this week."
}

view TreatCard(line: Line, edit quantity: Draft<Count>) {
  live chosen = @quantity.value() else 0
  live name = line.details.name

  fn step(by: Int) {
    @quantity.set((@chosen + by).clamp(line.handed_out, line.allowance))
  }

  <div class="card treat kind-{line.details.kind.name}" class.chosen={@chosen > 0}>
    <TreatLink id={line.treat_id} details={line.details}/>
    <p class="allowance">
      if line.is_turn { <span class="badge primary">"Your turn"</span> }
      "Up to " <strong>{line.details.unit.amount(line.allowance)}</strong>
      if line.handed_out > 0 { ", {line.handed_out} collected" }
    </p>
    <div class="gauge" aria-hidden="true">
      <span style.width="{min(100, 100 * @chosen / max(1, line.allowance))}%"></span>
    </div>
    <div class="stepper" id="amount-{line.treat_id}">
      <button
        type="button"
        class="icon"
        aria-label="Less {@name}"
        disabled={@chosen <= line.handed_out}
        on.click={step(-1)}
      >
        <Icon name={icons.minus}/>
      </button>
      <input aria-label="How much {@name}" inputmode="numeric" value={edit @quantity}/>
      <button
        type="button"
        class="icon"
        aria-label="More {@name}"
        disabled={@chosen >= line.allowance}
        on.click={step(1)}
      >
        <Icon name={icons.plus}/>
      </button>
    </div>
  </div>
}
