import ./kit/sketches { footage_of }

// Whether the one black picture is a dropout, with this many frames skipped in each step.
fn drops_out(sketch: Str, skipped: Int = 9) -> Bool {
  footage = footage_of(sketch.replace(" ", " " + "_ ".repeat(skipped)))
  black = footage.totals.find(0) else panic("the sketch has no black")
  is_dropout(footage, black)
}

test "both neighbors have to be brighter than black and the tolerance together" {
  expect drops_out("17 18 17 0 17")
  expect not drops_out(each("17 18 16 0 17", "17 18 17 0 16", "17 18 0", "0 17 18", "17 18 0 0 17"))
}

test "a fade leads to black if it would get there in time" {
  expect not drops_out(each("120 90 60 30 0 30", "120 120 60 0 60", "116 102 85 62 0 62"))
  expect drops_out(each("200 190 180 170 0 150", "120 120 120 0 30 60 90", "100 100 200 100 0 100"))
}

test "a slow fade may get there while frames are missing, but noise doesn't" {
  gap = "_ ".repeat(60)
  expect not drops_out("110 108 106 104 102 100 {gap}0 100", skipped: 0)
  expect drops_out("100 103 101 103 102 100 {gap}0 100", skipped: 0)
}

test "so does an exit" {
  back = "0,0,0,0,0,0,0,0 99,0,0,0,0,0,0,0"
  expect not drops_out("99,99,0,0,0,0,0,0 0,0,0,99,99,0,0,0 0,0,0,0,0,0,99,99 {back}")
  expect drops_out("99,99,0,0,0,0,0,0 0,99,99,0,0,0,0,0 0,0,99,99,0,0,0,0 {back}")
}
