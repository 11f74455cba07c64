type Few = Int where 0 <= it <= 5

// Tries every hand, as a set of bits, of a shot whose faulty frames come first.
fn fault_counts(deal: Deal) -> List<Int> {
  var counts = List<Int>()
  for hand in 0..(1 << deal.frames) {
    held = List.filled_by(deal.frames, frame => ((hand >> frame) & 1) == 1)
    if held.count(it => it) == deal.dealt { counts.push(held[..deal.faults].count(it => it)) }
  }

  counts
}

fn deal_of(a: Few, b: Few, c: Few) -> Deal {
  Deal { frames: max(a, max(b, c)), faults: a, dealt: b }
}

test "matches a count of every way to deal two shots" (
  one: (Few, Few, Few),
  two: (Few, Few, Few),
  faults: Few,
) {
  deals = [deal_of(one.0, one.1, one.2), deal_of(two.0, two.1, two.2)]
  totals = fault_counts(deals[0]).flat_map(a => fault_counts(deals[1]).map(b => a + b))
  exact = F64(totals.count(total => total >= faults)) / F64(totals.size)
  expect (chance_of_at_least(faults, deals) - exact).abs() < 1e-12
}

test "a long shot doesn't overflow" {
  deals = [Deal { frames: 100_002, faults: 50_001, dealt: 50_001 }]
  expect (chance_of_at_least(25_001, deals) - 0.5).abs() < 1e-9
  expect chance_of_at_least(50_001, deals) == 0.0
}
