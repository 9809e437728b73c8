// A bar that shows how long a treat will last, against a mark for the first flight.
import locale
import ../../share/forecast { Outlook }
import ../../share/rationing

// The whole width stands for `scale` weeks, so that several treats' bars can be compared.
pub view Runway(outlook: Outlook, scale: Int) {
  live verdict = outlook.verdict()

  fn percent(weeks: Int) -> Int { min(100, 100 * weeks / scale) }

  <div class="runway">
    <div class="track" aria-hidden="true">
      match @verdict {
        :lasts(weeks) => <span
          class="bar"
          class.runs-on={weeks > scale}
          style.width="{percent(weeks)}%"
        ></span>
        :falls_short(weeks) => <span class="bar short" style.width="{percent(weeks)}%"></span>
        :untouched => <span class="bar runs-on" style.width="100%"></span>
        :by_turns(_) => <span class="bar" style.width="{percent(outlook.weeks_left)}%"></span>
        :saved_for(weeks) | :saved_for_turns(weeks) => {
          <span class="bar saved" style.width="{percent(weeks)}%"></span>
          <span class="bar" style.width="{percent(outlook.weeks_left) - percent(weeks)}%"></span>
        }
        else => {}
      }
      <span class="flight" style.left="{percent(outlook.weeks_left)}%"></span>
    </div>
    <small class.warning={@verdict is :falls_short(_)}>{verdict_text(outlook)}</small>
  </div>
}

// A date that's further off than this wouldn't mean much.
const max_weeks_to_spare = 26

pub fn verdict_text(outlook: Outlook) -> Text {
  match outlook.verdict() {
    :spent => "None left to divide"
    :no_weeks_left => "No weeks to divide it among"
    :unwanted => "Nobody wants it"
    :too_few => "Too few for one each"
    :untouched => "Nobody ordered it last week"
    :saved_for(weeks) => "Saved until {date_after(outlook, weeks)}, then one a week"
    :by_turns(turns) => "By turns, {turns.with_commas()} a week"
    :saved_for_turns(weeks) => "Saved until {date_after(outlook, weeks)}, then one turn a week"
    :falls_short(weeks) => "Would run out {date_after(outlook, weeks)}, so allowances will slow it"
    :lasts(weeks) if weeks == outlook.weeks_left => "Lasts just until the flight"
    :lasts(weeks) if weeks > outlook.weeks_left + max_weeks_to_spare =>
      "Lasts long after the flight"
    :lasts(weeks) => {
      spare = (weeks - outlook.weeks_left).with_noun("week")
      "Lasts until {date_after(outlook, weeks)}, with {spare} to spare"
    }
  }
}

// This has the year, since a treat can last into the next one.
fn date_after(outlook: Outlook, weeks: Int) -> Text {
  locale.date(rationing.monday_after(outlook.monday, weeks))
}
