// Every treat in the cupboard, and how long each will last.
import icons { Icon }
import locale
import time { Date }
import extra/data_table
import ../../share/forecast { Outlook }
import ../../src/account
import ../../src/cupboard { ListedTreat }
import ../../src/season
import ./allowance_text
import ./layout { Shell }
import ./runway { Runway }
import ./shortage_alert { ShortageAlert }
import ./stock_forms { AddDialog }
import ./treat_icon { TreatLink }

const max_delay = 8

type Delay = Int where 0 <= it <= max_delay

view CupboardScreen() at "/cupboard" in Shell {
  live me = await Server.account.me()
  live winter = await Server.season.get()
  live treats = await Server.cupboard.list()
  var is_adding = false
  var delay: Delay = 0

  <title>"The cupboard"</title>
  <header>
    <hgroup>
      <h1>"The cupboard"</h1>
      <p>
        "Each bar is how long a treat will last at the crew's pace. The upright line is the first flight."
      </p>
    </hgroup>
    if @me.keeps_store {
      <button class="primary" on.click={@is_adding = true}>
        <Icon name={icons.plus}/>"Add treats"
      </button>
    }
  </header>
  for treat in @treats { <ShortageAlert treat={treat}/> }
  if @winter.first_flight is some(first_flight) and first_flight > @winter.today {
    <DelaySlider first_flight={first_flight} delay={edit @delay}/>
  }
  <TreatTable treats={@treats} delay={@delay}/>
  if @is_adding { <AddDialog on.close={@is_adding = false}/> }
}

view DelaySlider(first_flight: Date, edit delay: Delay) {
  <div class="card row what-if">
    <Icon name={icons.cloud_snow}/>
    <strong>"What if the flight is late?"</strong>
    <input type="range" aria-label="Weeks late" min="0" max={max_delay} value={edit @delay}/>
    if first_flight.plus_days(7 * @delay) is some(date) {
      <output>
        if @delay == 0 { "On time" } else { "{@delay.with_noun("week")} late" }
        ", on {locale.date(date, :month_and_day)}"
      </output>
    }
  </div>
}

view TreatTable(treats: List<ListedTreat>, delay: Delay) {
  live columns = [
    data_table.column("details.name", "Treat"),
    data_table.column("on_shelf", "On the shelf"),
    data_table.column("now", "This week", numeric: true, has_data: false),
    data_table.column("next", "Likely next week", numeric: true, has_data: false),
    data_table.column("runway", "How long it lasts", has_data: false),
  ]
  live table = data_table.table(treats, treat => treat.id, @columns, default_sort: "details.name")

  fn outlook_of(treat: ListedTreat) -> Outlook { treat.outlook.delayed_by(delay) }

  <data_table.Table table={@table} label="Treats" empty="No treats have been entered yet.">
    view cell(treat, field) {
      match field {
        "details.name" => <TreatLink id={treat.id} details={treat.details}/>
        "on_shelf" => "{treat.details.unit.amount(treat.on_shelf)}"
        "now" => if treat.share is some(share) {
          "{allowance_text.in_cupboard(share)}"
        } else {
          "–"
        }
        "next" => "{allowance_text.in_cupboard(outlook_of(treat).next_share())}"
        else => <Runway
          outlook={outlook_of(treat)}
          scale={treat.outlook.weeks_left * 3 / 2 + max_delay + 1}
        />
      }
    }
  </data_table.Table>
  if @table.page_count > 1 { <data_table.Footer table={@table}/> }
}
