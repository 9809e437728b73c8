import ./rationing { day }

fn outlook(stock: Size, weeks_left: Size, takers: Size, recent: Pace? = none) -> Outlook {
  Outlook { monday: day("2027-03-01"), stock, weeks_left, takers, recent }
}

test "what rounding leaves over raises the last weeks' allowances" {
  expect outlook(32, 4, 3).full_shares().map(share => share.each) == [2, 2, 3, 3]
}

test "a treat lasts for as many whole weeks as the crew's pace allows" {
  slow = Pace { ordered: 15, allowed: 20, weeks: 2 }
  expect outlook(100, 10, 3, recent: slow).verdict() == :lasts(13) and slow.left_after(100, 3) == 77

  steady = outlook(100, 10, 3, recent: Pace { ordered: 40, allowed: 60, weeks: 4 })
  expect steady.verdict() == :lasts(10) and steady.delayed_by(1).verdict() == :falls_short(10)
  expect steady.recent?.left_after(100, 11) == 0
}

test "a treat lasts just until the flight with no pace, or one of over three quarters" {
  unpaced = outlook(100, 10, 3)
  expect unpaced.verdict() == :lasts(10) and unpaced.charted_pace() is none

  modest = outlook(400, 10, 3, recent: Pace { ordered: 75, allowed: 100, weeks: 3 })
  expect modest.verdict() == :lasts(16) and modest.charted_pace() == modest.recent
  expect modest.delayed_by(6).verdict() == :lasts(16)
    and modest.delayed_by(6).charted_pace() == modest.recent

  keen = outlook(400, 10, 3, recent: Pace { ordered: 76, allowed: 100, weeks: 3 })
  expect keen.verdict() == :lasts(10) and keen.charted_pace() is none
  expect keen.delayed_by(5).verdict() == :lasts(15) and keen.delayed_by(5).charted_pace() is none
  expect keen.delayed_by(6).verdict() == :falls_short(15)
    and keen.delayed_by(6).charted_pace() == keen.recent
}

test "a treat that's saved or goes by turns has the crew's pace, however much was ordered" {
  recent = Pace { ordered: 9, allowed: 9, weeks: 1 }
  expect outlook(20, 10, 3, recent: recent).charted_pace() == recent
  expect Outlook { ..by_turns(20, 10, 3), recent }.charted_pace() == recent
}

test "no week of a winter in which everything is taken has a forecast past the flight" (
  stock: u16,
  weeks: u8,
  takers: u8,
  is_by_turns: Bool,
) {
  first = Outlook { ..outlook(stock, weeks, takers), by_turns: is_by_turns }
  var recent: Pace? = none
  for share in first.full_shares() {
    for weeks_late in 0..=8 {
      now = Outlook { ..first, stock: share.stock, weeks_left: share.weeks_left, recent }
      late = now.delayed_by(weeks_late)
      expect late.verdict() is not :untouched
      if late.verdict() is :lasts(lasting) { expect lasting == late.weeks_left }
    }

    taken = share.total()
    if taken > 0 { recent = Pace { ordered: taken, allowed: taken, weeks: 1 } }
  }
}

test "a treat that isn't being used up gets a reason in place of a date" {
  expect outlook(0, 10, 3).verdict() is :spent
  expect outlook(100, 0, 3).verdict() is :no_weeks_left
  expect outlook(100, 10, 0).verdict() is :unwanted
  expect outlook(2, 10, 3).verdict() is :too_few
  expect outlook(100, 10, 3, recent: Pace { ordered: 0, allowed: 36, weeks: 4 }).verdict()
    is :untouched
}

test "a scarce treat is saved until the first week in which it has an allowance" (
  stock: u8,
  weeks: u8,
  takers: u8,
) {
  scarce = outlook(stock, weeks, takers)
  first = scarce.full_shares().find_where(share => share.each > 0)
  match scarce.verdict() {
    :saved_for(wait) => expect wait > 0 and first == wait
    :spent | :no_weeks_left | :unwanted | :too_few => expect first is none
    else => expect first == 0
  }
}

test "full allowances never go down, and leave less than one each" (
  stock: u16,
  weeks: u8,
  takers: u8,
) {
  shares = outlook(stock, Int(weeks) + 1, Int(takers) + 1).full_shares()
  allowances = shares.map(share => share.each)
  expect allowances == allowances.sorted()
  expect 0 <= Int(stock) - shares.sum(share => share.total()) <= takers
}

fn by_turns(stock: Size, weeks_left: Size, takers: Size) -> Outlook {
  Outlook { ..outlook(stock, weeks_left, takers), by_turns: true }
}

test "turns are forecast once there's a unit for each week, until there's one each" {
  expect by_turns(2, 9, 3).verdict() == :saved_for_turns(7)
  expect by_turns(9, 9, 3).verdict() == :by_turns(1)
  expect by_turns(26, 9, 3).verdict() == :by_turns(2)
  expect by_turns(27, 9, 3).verdict() == :lasts(9)
  expect by_turns(27, 9, 3).delayed_by(1).verdict() == :by_turns(2)
  expect by_turns(0, 9, 3).verdict() is :spent
  expect by_turns(2, 0, 3).verdict() is :no_weeks_left
  expect by_turns(2, 9, 0).verdict() is :unwanted
}

test "a treat that goes by turns is saved until the first week in which there's any" (
  stock: u8,
  weeks: u8,
  takers: u8,
) {
  scarce = by_turns(stock, weeks, takers)
  shares = scarce.full_shares()
  first = shares.find_where(share => share.total() > 0)
  match scarce.verdict() {
    :saved_for_turns(wait) => {
      expect wait > 0 and first == wait and shares[wait..].all(share => share.total() == 1)
    }
    :by_turns(turns) => expect first == 0 and shares[0].total() == turns and shares[0].each == 0
    :spent | :no_weeks_left | :unwanted => expect first is none
    :lasts(_) => expect shares[0].each > 0
    else => expect false
  }
}
