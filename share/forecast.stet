// How long a treat will last. The page uses this too, to show what a late flight would do.
import time { Date }
import ./rationing { Share }

// In so many `weeks`, the crew has `ordered` this much of what it was `allowed`.
pub data Pace { ordered: Size, allowed: Size, weeks: Size } where weeks > 0

// A crew that orders more than this may be held back only by its allowances. Those rise as the
// flight nears, so its pace says nothing about what will be left.
fn Pace.is_modest(self) -> Bool { 4 * @ordered <= 3 * @allowed }

pub fn Pace.left_after(self, stock: Size, weeks: Size) -> Size {
  max(0, stock - (@ordered * weeks).ceil_div(@weeks))
}

// Where a treat will stand when the next week opens. That's the week of `monday`.
pub data Outlook {
  monday: Date,
  stock: Size,
  weeks_left: Size,
  takers: Size,
  recent: Pace?,
  by_turns: Bool = false,
}

pub type Verdict =
  | spent
  | no_weeks_left
  | unwanted
  | too_few                 // There isn't one each, even for the last week.
  | saved_for(weeks: Size)  // It has no allowance until this many weeks have passed.
  | by_turns(turns: Size)
  | saved_for_turns(weeks: Size)  // It has no turns until this many weeks have passed.
  | untouched
  | lasts(weeks: Size)
  | falls_short(weeks: Size)  // At the crew's pace, that is. Its allowances will go down instead.

pub fn Outlook.delayed_by(self, weeks: Size) -> Outlook {
  Outlook { ..self, weeks_left: @weeks_left + weeks }
}

pub fn Outlook.next_share(self) -> Share {
  Share(@stock, @weeks_left, @takers, by_turns: @by_turns)
}

// Each remaining week's share, if everyone always takes their allowance.
pub fn Outlook.full_shares(self) -> List<Share> {
  var shares = List<Share>(), stock = @stock
  for week in 0..@weeks_left {
    share = Share(stock, @weeks_left - week, @takers, by_turns: @by_turns)
    stock -= share.total()
    shares.push(share)
  }

  shares
}

pub fn Outlook.verdict(self) -> Verdict {
  // An untouched treat's bar runs on past the flight too.
  spec goes_past_flight = result is :untouched or (result is :lasts(weeks) and weeks > @weeks_left)
  claim if goes_past_flight {
    @recent is some(pace) and 4 * pace.ordered <= 3 * pace.allowed
  }

  // A crew that takes all that it's allowed is never told that it has time to spare.
  claim if @recent is some(pace) and pace.ordered >= pace.allowed > 0 { not goes_past_flight }

  // The stock covers every week that's promised, as long as orders don't rise.
  claim if result is :lasts(weeks) and @recent is some(pace) {
    weeks >= @weeks_left and weeks * pace.ordered <= @stock * pace.weeks
  }

  // Where the rule allows spare weeks, none is left out.
  claim if 0 < @takers * @weeks_left <= @stock
      and @recent is some(pace)
      and 0 < 4 * pace.ordered <= 3 * pace.allowed
      and @weeks_left * pace.ordered <= @stock * pace.weeks {
    result is :lasts(weeks) and (weeks + 1) * pace.ordered > @stock * pace.weeks
  }

  if @stock == 0 { return :spent }
  if @weeks_left == 0 { return :no_weeks_left }
  if @takers == 0 { return :unwanted }

  turns = @next_share().turns()
  if turns > 0 { return :by_turns(turns) }
  if @by_turns and @stock < @weeks_left { return :saved_for_turns(@weeks_left - @stock) }

  rounds = @stock / @takers
  if rounds == 0 { return :too_few }
  if rounds < @weeks_left { return :saved_for(@weeks_left - rounds) }

  // The allowances make it last until the flight, and only a pace can say more than that.
  pace = @recent else return :lasts(@weeks_left)
  if pace.ordered == 0 { return :untouched }
  weeks = @stock * pace.weeks / pace.ordered
  if weeks < @weeks_left { return :falls_short(weeks) }
  :lasts(if pace.is_modest() { weeks } else { @weeks_left })
}

// A chart leaves out a pace that would show more left over than the verdict promises.
pub fn Outlook.charted_pace(self) -> Pace? {
  pace = try @recent
  if pace.is_modest() or @verdict() is not :lasts(_) { pace } else { none }
}
