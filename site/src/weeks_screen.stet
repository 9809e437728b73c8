// Where the storekeeper sets the first flight, and opens each week.
import calls
import editing { Draft }
import locale
import time { Date }
import widgets/dialog
import widgets/toasts
import ../../src/season
import ../../src/weeks
import ./layout { Field, Shell }
import ./plan_table { PlanTable }

view WeeksScreen() at "/weeks" in Shell {
  live winter = await Server.season.get()
  live plan = await Server.weeks.plan()

  <title>"Weeks"</title>
  <h1>"Weeks"</h1>
  <div class="columns">
    <OpeningCard plan={@plan}/>
    <FlightForm first_flight={@winter.first_flight}/>
  </div>
  <section>
    <hgroup>
      <h2>"Week {@plan.opening.week}'s allowances, as things stand"</h2>
      <p>
        "Each is rounded down, and the remainder stays in the store. Orders that are waiting aren't divided again."
      </p>
    </hgroup>
    <PlanTable shares={@plan.shares}/>
  </section>
}

view OpeningCard(plan: weeks.Plan) {
  live decision = calls.deciding_on(plan.opening)
  live week = plan.opening.week
  live warning = if @week == 1 {
    "This fixes everyone's allowances, and can't be undone."
  } else {
    "This fixes everyone's allowances and ends ordering for week {@week - 1}. It can't be undone."
  }

  <div class="card stack wide">
    <hgroup>
      <h2>"Week {@week}"</h2>
      <p>"The week of {locale.date(plan.opens_on.monday(), :full)}"</p>
    </hgroup>
    if plan.obstacle is some(obstacle) {
      <p class="alert">{obstacle}</p>
    } else {
      <p>"It's ready to open. Check the allowances below, and that the crew list is right."</p>
      <div>
        <button
          class="primary"
          on.click={
            if await dialog.confirm("Open week {@week}?", detail: @warning, accept: "Open it") {
              await Server.weeks.open(@decision.seen)
            }
          }
        >
          "Open week {@week}"
        </button>
      </div>
    }
  </div>
}

view FlightForm(first_flight: Date?) {
  var draft = Draft.of(first_flight)

  <form
    class="card"
    edits={edit @draft}
    key="flight"
    on.submit={
      await Server.season.set_flight(form)
      toasts.show("The date is saved.", kind: :success)
    }
  >
    <h2>"First flight"</h2>
    <Field label="Expected on" type="date" value={edit @draft} required/>
    <small class="muted">"A new date counts from the next week that you open."</small>
    <button>"Save date"</button>
  </form>
}
