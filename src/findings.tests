const early = Findings {
  faults: Map.of_pairs([(1, Fault.black_frame), (2, Fault.black_tile(0))]),
  doubts: [:jump(4, 5), :jump(6, 7)],
}

const late = Findings {
  faults: Map.of_pairs([(2, Fault.flicker(0)), (3, Fault.frozen(2))]),
  doubts: [:jump(6, 7)],
}

test "the earlier check's fault wins" {
  expect early.then(late).faults
    == Map.of_pairs([(1, Fault.black_frame), (2, Fault.black_tile(0)), (3, Fault.frozen(2))])
  expect early.also_in(late)
    == Findings { faults: Map.of_pairs([(2, Fault.black_tile(0))]), doubts: [:jump(6, 7)] }
}
