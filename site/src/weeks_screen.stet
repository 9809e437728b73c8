// Where the storekeeper sets the first flight, and opens each week.
import editing { Draft }
import time { Date }
import widgets/toasts
import ../../src/season
import ../../src/weeks
import ./layout { Field, Shell }
import ./plan_table { PlanTable }

view WeeksScreen() at "/weeks" in Shell {
  live winter = await Server.season.get()
  live plan = await Server.weeks.plan()

  <title>"Weeks"</title>
  <h1>"Weeks"</h1>
  <FlightForm first_flight={@winter.first_flight}/>
  <PlanTable shares={@plan.shares}/>
}

view FlightForm(first_flight: Date?) {
  var draft = Draft.of(first_flight)

  <form
    class="card"
    edits={edit @draft}
    key="flight"
    on.submit={
      await Server.season.set_flight(form)
      toasts.show("The date is saved.", kind: :success)
    }
  >
    <h2>"First flight"</h2>
    <Field label="Expected on" type="date" value={edit @draft} required/>
    <small class="muted">"A new date counts from the next week that you open."</small>
    <button>"Save date"</button>
  </form>
}
