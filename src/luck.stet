// How likely a machine is to get its faults by luck, if the frames were dealt out at random.

const negligible = 1e-18

// One shot: its frames, how many of them were faulty, and how many went to the machine.
pub data Deal { frames: Size, faults: Size, dealt: Size } where faults <= frames, dealt <= frames

// The chance of each number of faults from 0 up, which is the hypergeometric distribution. It's
// worked out in logarithms, since the ratios of a long shot would overflow.
fn Deal.chances(self) -> List<F64> {
  fewest = max(0, @dealt + @faults - @frames)
  var logs: List<F64> = [0.0], log = 0.0, highest = 0.0
  for count in fewest..min(@dealt, @faults) {
    good_left = @frames - @faults - @dealt + count + 1
    log += (F64(@dealt - count) * F64(@faults - count) / (F64(count + 1) * F64(good_left))).ln()
    highest = max(highest, log)
    logs.push(log)
  }

  weights = logs.map(each => (each - highest).exp())
  total = weights.sum()
  List.filled(fewest, 0.0) + weights.map(weight => weight / total)
}

// The chance of getting at least this many faults from all the deals together.
pub fn chance_of_at_least(faults: Int, deals: [Deal]) -> F64 {
  var so_far: List<F64> = [1.0]
  for deal in deals {
    chances = deal.chances()
    var next = List.filled(so_far.size + chances.size - 1, 0.0)
    for earlier, chance in so_far {
      if chance < negligible { continue }  // This keeps a large night quick.
      for more, other in chances { next[earlier + more] += chance * other }
    }

    while next.last() is some(last) and last < negligible { _ = next.pop() }
    so_far = next
  }

  so_far.last_items(max(so_far.size - faults, 0)).sum()
}
