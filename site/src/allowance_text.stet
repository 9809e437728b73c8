// How each screen puts a week's allowance into words. Any turns take its place:
//
//                      An allowance    None      Turns
//     in_cupboard      3 each          0         4 turns
//     on_treat_page    3 bars each     0 bars    4 turns
//     in_plan          3 bars          0 bars    4 turns
//     in_past_week     3               0         4 turns
import extra/data_table { Column }
import ../../share/goods { Unit }
import ../../share/rationing { Share }

pub fn in_cupboard(share: Share) -> Text { turns(share) else with_each(share, "{share.each}") }

pub fn on_treat_page(share: Share, unit: Unit) -> Text {
  turns(share) else with_each(share, unit.amount(share.each))
}

pub fn in_plan(share: Share, unit: Unit) -> Text { turns(share) else unit.amount(share.each) }

pub fn in_past_week(share: Share) -> Text { turns(share) else "{share.each}" }

fn turns(share: Share) -> Text? {
  if share.turns() > 0 { share.turns().with_noun("turn") } else { none }
}

fn with_each(share: Share, amount: Str) -> Text {
  if share.each > 0 { "{amount} each" } else { amount }
}

// The sum behind an allowance, for a table whose rows have a `share`.
pub fn sum_columns() -> List<Column> {
  [
    data_table.column("share.stock", "To divide"),
    data_table.column("share.weeks_left", "÷ weeks"),
    data_table.column("share.takers", "÷ people"),
    data_table.column("share.each", "Allowance"),
  ]
}
