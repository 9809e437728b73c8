// One treat, and its story so far.
import calls
import locale
import router
import extra/data_table
import widgets/dialog
import ../../src/account
import ../../src/cupboard { ListedEvent, ListedTreat, TreatWeek }
import ../../src/season
import ../../src/stock
import ../../share/goods { Unit }
import ./allowance_text
import ./layout { Shell }
import ./runway { verdict_text }
import ./shortage_alert { ShortageAlert }
import ./stock_chart { StockChart }
import ./stock_forms { CountDialog, EditDialog, TakeOutDialog }
import ./treat_icon { TreatIcon }
import ./turn_lists { AllTurns, OwnTurns, week_text }

view TreatScreen(id: Text) at "/cupboard/{id}" in Shell {
  live me = await Server.account.me()
  live winter = await Server.season.get()
  live story = await Server.cupboard.story(id)
  live treat = @story.treat
  live unit = @treat.details.unit

  <title>{@treat.details.name}</title>
  <header>
    <h1 class="row"><TreatIcon kind={@treat.details.kind}/>{@treat.details.name}</h1>
    if @me.keeps_store { <StorekeeperButtons treat={@treat}/> }
  </header>
  <ShortageAlert treat={@treat}/>
  <Figures treat={@treat}/>
  if @winter.first_flight is some(first_flight) {
    <section>
      <hgroup>
        <h2>"How long it will last"</h2>
        <p>{verdict_text(@treat.outlook)}</p>
      </hgroup>
      <StockChart story={@story} first_flight={first_flight}/>
    </section>
  }
  if not @story.weeks.is_empty() {
    <section>
      <h2>"Week by week"</h2>
      <WeekTable weeks={@story.weeks}/>
    </section>
  }
  if @story.weeks.any(week => week.share.turns() > 0) {
    if @me.keeps_store { <AllTurns treat_id={id}/> } else { <OwnTurns treat_id={id}/> }
  }
  <section>
    <h2>"Counts"</h2>
    <ShelfHistory events={@story.events} unit={@unit}/>
  </section>
}

view Figures(treat: ListedTreat) {
  live unit = treat.details.unit

  <dl class="stats">
    <div><dt>"On the shelf"</dt><dd>{@unit.amount(treat.on_shelf)}</dd></div>
    <div><dt>"Set aside for orders"</dt><dd>{@unit.amount(treat.set_aside)}</dd></div>
    if treat.share is some(share) {
      <div><dt>"This week"</dt><dd>{allowance_text.on_treat_page(share, @unit)}</dd></div>
    }
    <div><dt>"Wanted by"</dt><dd>{treat.outlook.takers.with_noun("person", "people")}</dd></div>
  </dl>
}

view WeekTable(weeks: List<TreatWeek>) {
  live columns = [data_table.column("monday", "Week")]
    + allowance_text.sum_columns()
    + [data_table.column("ordered", "Ordered")]
  live table = data_table.table(weeks, week => "{week.number}", @columns, default_sort: "-monday")

  <data_table.Table table={@table} label="Past weeks">
    view cell(week, field) {
      match field {
        "monday" => "{week_text(week.number, week.monday)}"
        "share.each" => "{allowance_text.in_past_week(week.share)}"
        "ordered" => "{week.ordered.with_commas()} of {week.share.total().with_commas()}"
        else => "{@table.cell_text(week, field)}"
      }
    }
  </data_table.Table>
  if @table.page_count > 1 { <data_table.Footer table={@table}/> }
}

view StorekeeperButtons(treat: ListedTreat) {
  live decision = calls.deciding_on(treat.details)
  var is_editing = false
  var is_taking_out = false
  var is_counting = false

  <div class="row">
    if treat.share is none {
      <button
        class="ghost"
        on.click={
          if await dialog.confirm(
            "Remove {treat.details.name}?",
            accept: "Remove it",
            is_destructive: true,
          ) {
            await Server.stock.remove(treat.id, @decision.seen)
            router.push("/cupboard")
          }
        }
      >
        "Remove"
      </button>
    }
    <button class="ghost" on.click={@is_editing = true}>"Edit"</button>
    <button on.click={@is_taking_out = true}>"Take some out"</button>
    <button on.click={@is_counting = true}>"Count the shelf"</button>
  </div>
  if @is_editing {
    <EditDialog treat={treat} on.close={@is_editing = false}/>
  }
  if @is_taking_out {
    <TakeOutDialog treat={treat} on.close={@is_taking_out = false}/>
  }
  if @is_counting {
    <CountDialog treat={treat} on.close={@is_counting = false}/>
  }
}

// The counts and take-outs, with the newest first.
view ShelfHistory(events: [ListedEvent], unit: Unit) {
  <ul class="list counts">
    for i, listed in reverse events key i {
      // A treat's first count is made as it's entered, so nothing was expected.
      is_first = i == 0
      <li>
        <div>
          match listed.event {
            :count(_, found) if is_first => "Began with {unit.amount(found)}"
            :count(
              expected, found,
            ) => "Found {unit.amount(found)}, and expected {expected.with_commas()}"
            :take_out(quantity) => "Took out {unit.amount(quantity)}"
          }
          if not listed.note.is_blank() { <small>{listed.note}</small> }
        </div>
        <small class="muted">"{listed.keeper}, {locale.moment_date(listed.at)}"</small>
      </li>
    }
  </ul>
}
