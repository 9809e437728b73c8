// The banner that counts down to the first flight.
import icons { Icon }
import locale
import time { Date }
import ../../src/season { Season }
import ./sky { Sky }

pub view Countdown(winter: Season) {
  <div class="countdown night">
    <Sky/>
    <p class="week">
      if winter.week == 0 { "Before the first week" } else { "Week {winter.week} of the winter" }
    </p>
    if winter.first_flight is some(first_flight) {
      <h1>{headline(first_flight.day_number() - winter.today.day_number())}</h1>
      <p>"Expected on {locale.date(first_flight, :full)}"</p>
      percent = percent_gone(winter.began_on else winter.today, winter.today, first_flight)
      <div class="route" role="img" aria-label="{percent}% of the winter has gone">
        <span style.width="{percent}%"></span>
        <Icon name={icons.plane} class="plane"/>
      </div>
    } else {
      <h1>"The first flight has no date yet"</h1>
    }
  </div>
}

fn headline(days: Int) -> Text {
  if days < 0 { return "The first flight is overdue" }
  if days == 0 { return "The first flight is due today" }
  "{days.with_noun("day")} until first flight"
}

fn percent_gone(start: Date, today: Date, end: Date) -> Int {
  if today >= end { return 100 }
  if today <= start { return 0 }
  100 * (today.day_number() - start.day_number()) / (end.day_number() - start.day_number())
}
