fn wordings(share: Share) -> List<Text> {
  [in_cupboard(share), on_treat_page(share, :bar), in_plan(share, :bar), in_past_week(share)]
}

test "each screen has its own words for an allowance, and they all have the same for turns" {
  expect wordings(Share(100, 10, 3)) == ["3 each", "3 bars each", "3 bars", "3"]
  expect wordings(Share(36_000, 10, 3)) == ["1200 each", "1,200 bars each", "1,200 bars", "1200"]
  expect wordings(Share(40, 10, 5)) == ["0", "0 bars", "0 bars", "0"]
  expect wordings(Share(40, 10, 5, by_turns: true)) == ["4 turns", "4 turns", "4 turns", "4 turns"]
}
