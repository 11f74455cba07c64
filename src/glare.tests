import ./kit/sketches { frames_of }

// The frames that a shift of the light leads into.
fn shifts_in(sketch: Str) -> List<Int> {
  frames = frames_of(sketch)
  List
    .filled_by(frames.size, step => step)
    .filter(step => step > 0 and sudden_shift(frames, step, Thresholds {}) is not none)
    .map(step => Int(frames[step].number))
}

test "the light shifts if most of what's lit does, even over black or across a short gap" {
  expect shifts_in("80,90 81,90 60,68 61,68") == [3]
  expect shifts_in("0,200,200,0,0 0,150,200,50,0 0,75,150,75,0 0,37,150,112,0") == [3]
  expect shifts_in("80,90 81,90 _ _ 60,68 61,68") == [5]
  expect shifts_in("80,90 81,90 _ _ _ _ _ _ _ 20,28 21,28") == []
}

test "it doesn't in a fade, an entrance, a small change or a step within the tolerance" {
  expect shifts_in("140 129 116 102 85 62 5") == []
  expect shifts_in("120 120 90 90 60 60 30 30") == []
  expect shifts_in("0,0,0 0,0,0 200,0,0 0,200,0") == []
  expect shifts_in("80,80,80 80,80,180 80,80,180") == []
  expect shifts_in("80 80 92 92") == []
}

test "a step undoes another if it takes back about as much light, wherever things have moved" {
  expect undoes(frames_of("200,0 150,0 0,150 0,200"), 3, 1, Thresholds {})
  expect not undoes(
    frames_of(each("200 150 150 250", "200 150 150 100", "120 100 100 111")),
    3,
    1,
    Thresholds {},
  )
  expect not undoes(frames_of("200,0 100,90 100,90 200,0"), 3, 1, Thresholds {})
}
