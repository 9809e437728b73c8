// One treat, and its story so far.
import calls
import locale
import router
import widgets/dialog
import ../../src/account
import ../../src/cupboard { ListedCount, ListedTreat }
import ../../src/stock
import ../../share/goods { Unit }
import ./layout { Shell }
import ./stock_forms { CountDialog, EditDialog }
import ./treat_icon { TreatIcon }

view TreatScreen(id: Text) at "/cupboard/{id}" in Shell {
  live me = await Server.account.me()
  live story = await Server.cupboard.story(id)
  live treat = @story.treat
  live unit = @treat.details.unit

  <title>{@treat.details.name}</title>
  <header>
    <h1 class="row"><TreatIcon kind={@treat.details.kind}/>{@treat.details.name}</h1>
    if @me.keeps_store { <StorekeeperButtons treat={@treat}/> }
  </header>
  <dl class="stats">
    <div><dt>"On the shelf"</dt><dd>{@unit.amount(@treat.on_shelf)}</dd></div>
  </dl>
  <section>
    <h2>"Counts"</h2>
    <Counts counts={@story.counts} unit={@unit}/>
  </section>
}

view StorekeeperButtons(treat: ListedTreat) {
  live decision = calls.deciding_on(treat.details)
  var is_editing = false
  var is_counting = false

  <div class="row">
    <button
      class="ghost"
      on.click={
        if await dialog.confirm(
          "Remove {treat.details.name}?",
          accept: "Remove it",
          is_destructive: true,
        ) {
          await Server.stock.remove(treat.id, @decision.seen)
          router.push("/cupboard")
        }
      }
    >
      "Remove"
    </button>
    <button class="ghost" on.click={@is_editing = true}>"Edit"</button>
    <button on.click={@is_counting = true}>"Count the shelf"</button>
  </div>
  if @is_editing {
    <EditDialog treat={treat} on.close={@is_editing = false}/>
  }
  if @is_counting {
    <CountDialog treat={treat} on.close={@is_counting = false}/>
  }
}

view Counts(counts: [ListedCount], unit: Unit) {
  <ul class="list counts">
    for i, count in counts.reversed() key i {
      <li>
        <div>
          if i == counts.size - 1 {
            "Began with {unit.amount(count.found)}"
          } else {
            "Found {unit.amount(count.found)}, and expected {count.expected.with_commas()}"
          }
          if not count.note.is_blank() { <small>{count.note}</small> }
        </div>
        <small class="muted">"{count.counter}, {locale.moment_date(count.at)}"</small>
      </li>
    }
  </ul>
}
