import ./kit/sketches { footage_of }
import ./thresholds { Thresholds }

// How many frames each stretch has.
fn lengths(sketch: Str) -> List<Int> {
  footage = footage_of(sketch)
  Reel { pictures: footage.pictures, thresholds: Thresholds {} }.stretches()
    .map(stretch => stretch.frames)
}

test "leaps part the footage, however many come in a row" {
  expect lengths("100 101 100 140 180 220 100 101") == [3, 1, 1, 1, 2]
  expect lengths("100 100 160 160 160 100") == [2, 3, 1]
  expect lengths("_") == []
}

test "most of the picture has to change, by more than the tolerance" {
  expect lengths("100 112 100") == [3]
  expect lengths("90,90,90 91,90,90 91,90,200") == [3]
  expect lengths("90,90,90 91,90,90 91,200,200") == [2, 1]
}

test "a letterbox doesn't count, but something small over black isn't most of the picture" {
  expect lengths("0,0/90,90/0,0 0,0/91,90/0,0 0,0/150,150/0,0") == [2, 1]
  expect lengths("0,0/90,0/0,0 0,0/91,0/0,0 0,0/150,0/0,0") == [3]
}

test "fast motion is no leap, but a shift in its light is" {
  pan = "80,120,80,120 120,80,120,80 "
  expect lengths(pan.repeat(3)) == [6]
  expect lengths(pan.repeat(3) + "140,180,140,180") == [6, 1]
}

// Whether the step after the first stretch is off its course.
fn leaps_off_first(sketch: Str) -> Bool {
  footage = footage_of(sketch)
  reel = Reel { pictures: footage.pictures, thresholds: Thresholds {} }
  reel.leaps_off(reel.stretches()[0], 1, is_undone: false)
}

test leaps_off_first {
  "100 101 100 130"                           => true
  "100 105 115 140"                           => false  // A fade gathers speed.
  "80,120,80,120 81,120,80,120 120,80,120,80" => false  // A pan sets off.
  "80,120,80,120 81,120,80,120 200,20,200,20" => true
}
