import ./kit/sketches { footage_of }
import ./leaps { Reel }
import ./thresholds { Thresholds }

fn goes_smoothly(sketch: Str) -> Bool {
  footage = footage_of(sketch)
  reel = Reel { pictures: footage.pictures, thresholds: Thresholds {} }
  is_smooth(reel, 0, footage.pictures.size - 1, pace: 0.0)
}

test "a light may rise and fall quickly, if each step has another like it" {
  expect goes_smoothly("100 140 180 220 180 140 100")
  expect goes_smoothly("100 150 185 200 185 150 100")
  expect goes_smoothly("200 150 100 50 100 150 200")
}

test "it isn't smooth if it ends with a drop, or goes to and fro" {
  expect not goes_smoothly("100 140 180 220 100")
  expect not goes_smoothly("100 160 100")
  expect not goes_smoothly("100 170 140 190 135 180 100")
}

test "a flash on the way doesn't make the rest of it uneven" {
  expect goes_smoothly("100 120 140 250 180 200 180 160 140 120 100")
}
