// Everything that someone has ordered this winter.
import locale
import ../../src/orders { PastOrder }
import ./layout { Shell }
import ./parcel_card { CancelButton }
import ./treat_icon { TreatAmount }

view OrdersScreen() at "/orders" in Shell {
  live history = await Server.orders.history()
  live collected = @history.sum(past => past.order.lines.sum(line => line.handed_out))

  <title>"Your orders"</title>
  <hgroup>
    <h1>"Your orders"</h1>
    <p>
      "You've collected {@collected.with_noun("treat")} this winter. Only you and the storekeepers see your orders."
    </p>
  </hgroup>
  if @history.is_empty() { <p class="empty">"You haven't ordered anything yet."</p> }
  for past in @history key past.order.week { <OrderSection past={past}/> }
}

view OrderSection(past: PastOrder) {
  live waiting = past.parcel.lines.sum(line => line.waiting)

  <section>
    <div class="row">
      <h2>"Week {past.order.week}"</h2>
      <span class="muted">{locale.date(past.order.monday, :month_and_day)}</span>
      if @waiting == 0 {
        <span class="badge success">"Handed out"</span>
      } else {
        <span class="badge warning">"{@waiting} to collect"</span>
        <div class="end">
          <CancelButton parcel={past.parcel} label="Cancel your order for week {past.order.week}"/>
        </div>
      }
    </div>
    <ul class="amounts">
      for line in past.order.lines if line.ordered > 0 {
        <TreatAmount details={line.details} quantity={line.ordered}/>
      }
    </ul>
  </section>
}
