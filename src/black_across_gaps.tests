import server/scenarios
import ./kit/listings { full_shot, plain }
import ./kit/sketches { footage_of }
import ./kit/tool { answer, passing, redoing }

// Whether the one black picture is a dropout, with this many frames skipped in each step.
fn drops_out(sketch: Str, skipped: Int = 9) -> Bool {
  footage = footage_of(sketch.replace(" ", " " + "_ ".repeat(skipped)))
  black = footage.totals.find(0) else panic("the sketch has no black")
  is_dropout(footage, black)
}

test "both neighbors have to be brighter than black and the tolerance together" {
  expect drops_out("17 18 17 0 17")
  expect not drops_out(each("17 18 16 0 17", "17 18 17 0 16", "17 18 0", "0 17 18", "17 18 0 0 17"))
}

test "a fade leads to black if it would get there in time" {
  expect not drops_out(each("120 90 60 30 0 30", "120 120 60 0 60", "116 102 85 62 0 62"))
  expect drops_out(each("200 190 180 170 0 150", "120 120 120 0 30 60 90", "100 100 200 100 0 100"))
}

test "a slow fade may get there while frames are missing, but noise doesn't" {
  gap = "_ ".repeat(60)
  expect not drops_out("110 108 106 104 102 100 {gap}0 100", skipped: 0)
  expect drops_out("100 103 101 103 102 100 {gap}0 100", skipped: 0)
}

test "so does an exit" {
  back = "0,0,0,0,0,0,0,0 99,0,0,0,0,0,0,0"
  expect not drops_out("99,99,0,0,0,0,0,0 0,0,0,99,99,0,0,0 0,0,0,0,0,0,99,99 {back}")
  expect drops_out("99,99,0,0,0,0,0,0 0,99,99,0,0,0,0,0 0,0,99,99,0,0,0,0 {back}")
}

test "an all-black frame in a dim, letterboxed shot is redone on a step of 10" with scenarios {
  input = full_shot("cellar", 81, step: 10, made: n => {
    (odd, third) = (n / 10 % 2, n / 10 % 3)
    lit = "0,0,0,0/{20 + odd},{25 + third},30,20/20,25,{30 + odd},20/0,0,0,0"
    ("ash", if n == 41 { "0,0,0,0/0,0,0,0/0,0,0,0/0,0,0,0" } else { lit })
  })

  expect answer("", input) == redoing("Redo 1 of 9 frames:\n  cellar  41  black\n")
}

test "but not if a fade leads to it" with scenarios {
  values = [120, 121, 120, 90, 60, 30, 0, 30, 60, 90, 120, 121, 120]
  input = full_shot("dusk", 121, n => ("ash", plain(values[n / 10])), step: 10)
  expect answer("", input) == passing(13)
}

test "one tile at 17 is enough to get a black frame redone on a step, and one at 16 isn't"
    with scenarios {
  input = [16, 17]
    .map(corner => full_shot("at{corner}", 61, step: 10, made: n => {
      ("ash", if n == 31 { plain(0) } else { "{corner},{12 + n / 10 % 2}/12,12" })
    }))
    .join("")

  expect answer("--ranges", input) == redoing("at17 31\n")
}
