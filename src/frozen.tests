import ./sketches { footage_of, numbers_of }

// The frames that show a repeated picture of this kind, with its first.
fn repeats(sketch: Str, kind: Repeat) -> List<Int> {
  footage = footage_of(sketch)
  indexes = List.filled_by(footage.pictures.size, index => index)
  numbers_of(footage, indexes.filter(index => judge(footage, index) == kind))
}

fn frozen(sketch: Str) -> List<Int> { repeats(sketch, :frozen) }

test "a picture that stops dead is frozen, at either end too" {
  expect frozen("10 20 30 30 30 60 70") == [3, 4, 5]
  expect frozen("10 20 30 30 30 40 50") == [3, 4, 5]
  expect frozen("10 20 20 40") == [2, 3]
  expect frozen("10 10 30 40 50 50") == [1, 2, 5, 6]
  expect frozen("10 20 30 _ 30 60 70") == [3, 5]
  expect frozen("99,9,9,9,9 9,99,9,9,9 9,99,9,9,9 9,9,9,99,9 9,9,9,9,99") == [2, 3]
}

test "something that moves along the picture's edge can freeze too" {
  rows = "99,9,9,9,9,9 9,99,9,9,9,9 9,9,99,9,9,9 9,9,99,9,9,9 9,9,9,9,99,9 9,9,9,9,9,99"
  expect frozen(rows.words().map(row => "9,9,9,9,9,9/9,9,9,9,9,9/{row}").join(" ")) == [3, 4]
}

test "slow motion is frozen if it then catches up" {
  expect frozen("10 11 12 12 12 12 12 17 18") == [3, 4, 5, 6, 7]
  expect frozen("10 10 11 11 11 12 13 13 14") == []
}

test "a still scene isn't frozen, even around a flicker" {
  expect frozen("50 50 50 50") == []
  expect frozen("50 50 90 50 50 90 90 50 50") == []
  expect frozen("50 51 52 53 53 53 99 54 54") == []
}

test "motion may end by easing, by fading to black or by leaving the picture" {
  expect frozen("10 30 42 48 50 50 50 50 52 58 70") == []
  expect frozen("120 80 40 0 0 0") == []
  expect frozen("9,99,9,9,9 9,9,99,9,9 9,9,9,99,9 9,9,9,9,99 9,9,9,9,9 9,9,9,9,9") == []
}

test "a quick move may ease to a stop, or out of one" {
  expect frozen("10 73 118 145 154 154 154 154") == []
  expect frozen("154 154 154 154 145 118 73 10") == []
}

test "two equal frames are a turn if the picture slows into them, and goes back" {
  expect frozen("10 40 60 70 70 60 40 10") == []
  expect frozen("10 40 60 70 70 56 30 10") == []
  expect frozen("10 40 60 70 _ 70 60 40 10") == []
}

test "a repeat is no turn at full speed, for three frames, or if the picture goes on or jumps" {
  expect frozen("10 30 50 70 70 50 30 10") == [4, 5]
  expect frozen("10 40 60 70 70 70 60 40 10") == [4, 5, 6]
  expect frozen("10 40 60 70 70 80 100 130") == [4, 5]
  expect frozen("0 40 60 70 70 40 20 0") == [4, 5]
}

test "a clip may begin or end on a turn's two equal frames, but not on a freeze that catches up" {
  expect frozen("10,200 10,200 20,190 40,170 70,140 110,100") == []
  expect frozen("110,100 70,140 40,170 20,190 10,200 10,200") == []
  expect frozen("10,200 10,200 30,180 55,155 90,120 135,75") == [1, 2]
}

test "a long rest after a fade is only doubtful, unless the fade was to go on" {
  expect repeats("10 20 30 40 40 40 40 40 40", :doubtful) == [4, 5, 6, 7, 8, 9]
  expect frozen("10 20 30 40 40 40 40 40") == [4, 5, 6, 7, 8]
  expect frozen("10 20 30 30 30 30 30 30 90 100") == [3, 4, 5, 6, 7, 8]
  expect frozen("10,90 20,80 30,70" + " 40,60".repeat(6)) == [4, 5, 6, 7, 8, 9]
}
