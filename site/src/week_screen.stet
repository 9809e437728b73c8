// The first screen, where the crew orders the week's treats.
import ../../src/account { Me }
import ../../src/cupboard
import ../../src/orders
import ../../src/season { Season }
import ../../src/tastes
import ./countdown { Countdown }
import ./layout { Shell }
import ./order_form { OrderForm }
import ./shortage_alert { ShortageAlert }
import ./tastes_list { TastesList }

view WeekScreen() at "/" in Shell {
  live me = await Server.account.me()
  live winter = await Server.season.get()
  live order = await Server.orders.current()
  live treats = await Server.cupboard.list()
  live opted_out = await Server.tastes.opted_out()
  live own_turns = (@order?.lines else []).filter(line => line.is_turn).map(line => line.treat_id)

  <Countdown winter={@winter}/>
  <Notices me={@me} winter={@winter}/>
  for treat in @treats { <ShortageAlert treat={treat}/> }
  if @order is some(order) {
    <hgroup>
      <h2>"Your allowance for week {order.week}"</h2>
      <p>"It's yours until the next week opens. Whatever you leave is then shared out again."</p>
    </hgroup>
    if order.lines.is_empty() {
      <p class="empty">"You have no allowances this week. They're worked out when a week opens."</p>
    } else {
      <OrderForm order={order}/>
    }
  } else if @me.keeps_store {
    <FirstSteps/>
  } else {
    <p class="empty">"The storekeeper hasn't opened the first week yet."</p>
  }
  if not @treats.is_empty() {
    <TastesList treats={@treats} opted_out={@opted_out} own_turns={@own_turns}/>
  }
}

view Notices(me: Me, winter: Season) {
  if me.keeps_store and winter.is_next_week_due {
    <p class="alert primary">
      <span>"A new week has begun. " <a href="/weeks">"Get week {winter.week + 1} ready"</a></span>
    </p>
  }
  if not me.has_share {
    <p class="alert">
      "The crew list says that you don't get a share of new weeks. A storekeeper can change that."
    </p>
  }
}

view FirstSteps() {
  <div class="card stack">
    <h2>"Get ready for the winter"</h2>
    <ol>
      <li><a href="/cupboard">"Enter the stock"</a> " of each treat."</li>
      <li>
        <a href="/crew">"Invite the crew"</a>
        ", and give them time to opt out of what they never want."
      </li>
      <li><a href="/weeks">"Set the date of the first flight"</a> ", and open week 1."</li>
    </ol>
  </div>
}
