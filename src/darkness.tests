import ./kit/sketches { footage_of, frames_of }
import ./thresholds { Thresholds }

fn travels(sketch: Str, index: Int, tile: Int) -> Bool {
  travels_through(footage_of(sketch), Spot { index, tile })
}

test "a bar travels through each tile, whole or straddling, and past a missing frame" {
  at = each(0..4)
  expect travels("0,99,99,99 99,0,99,99 99,99,0,99 99,99,99,0", at, at)
  expect travels(
    "0,99,99,99 50,50,99,99 99,0,99,99 99,50,50,99 99,99,0,99 99,99,50,50 99,99,99,0",
    2 * at,
    at,
  )
  expect travels("0,99,99,99,99 99,0,99,99,99 _ 99,99,99,0,99 99,99,99,99,0", 1, 1)
}

test "a bar travels at up to the speed that's allowed" {
  fast = frames_of("0,99,99,99,99,99 99,99,0,99,99,99 99,99,99,99,0,99")
  expect not travels_through(Footage(fast, Thresholds {}), Spot { index: 1, tile: 2 })
  expect travels_through(Footage(fast, Thresholds { speed: 2 }), Spot { index: 1, tile: 2 })
}

test "the ground around an object, a dim stripe and a few holes in a row don't travel" {
  expect not travels("0,99,99,99,0,0,0 0,0,99,0,99,0,0 0,0,0,99,99,99,0", 1, 3)
  expect not travels(
    "60,200,200,200,200 200,0,200,200,200 200,200,60,200,200 200,200,200,60,200 200,200,200,200,60",
    1,
    1,
  )
  expect not travels(
    "99,99,99,99,99 99,0,99,99,99 99,99,0,99,99 99,99,99,0,99 99,99,99,99,99",
    2,
    2,
  )
}

test "dark lifts by a fade, or as something lit moves in" {
  first = Spot { index: 0, tile: 1 }
  expect lifts(footage_of("9,0 9,60 9,120 9,180"), first, 1)
  expect lifts(footage_of("99,0,0,0 99,50,0,0 99,99,0,0 99,99,50,0"), first, 1)
  expect not lifts(footage_of("99,0,0,0 99,99,0,0 98,99,0,0"), first, 1)
}
