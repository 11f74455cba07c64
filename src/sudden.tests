import ./kit/sketches { footage_of, frames_of }
import ./thresholds { Thresholds }

// The frames that differ suddenly from the one before.
fn jumps_in(footage: Footage) -> List<Int> {
  var numbers = List<Int>()
  for to in 1..footage.pictures.size {
    picture = footage.pictures[to]
    for tile in 0..picture.grid.tiles.size {
      if is_sudden(footage, to - 1, to, tile) { numbers.push_unique(picture.first()) }
    }
  }

  numbers
}

fn jumps(sketch: Str) -> List<Int> { jumps_in(footage_of(sketch)) }

test "a change is sudden once it's over the tolerance" {
  expect jumps("50 50 62 50") == []
  expect jumps("50 50 63 50") == [3, 4]
  expect jumps("50 90") == [2]
}

test "fades are steady, even over a gap or on twos" {
  expect jumps("200 160 120 80 40 0 0") == []
  expect jumps("10 60 110") == []
  expect jumps("10 30 50 _ _ _ 130 150") == []
  expect jumps("10 10 40 40 70 70 100 100") == []
}

test "a moving object is steady, up to the speed that's allowed" {
  expect jumps("99,9,9,9,9 9,99,9,9,9 9,9,99,9,9 9,9,9,99,9 9,9,9,9,99 9,9,9,9,9") == []

  fast = frames_of("99,9,9,9,9,9,9 9,9,99,9,9,9,9 9,9,9,9,99,9,9 9,9,9,9,9,9,99")
  expect jumps_in(Footage(fast, Thresholds {})) == [2, 3, 4]
  expect jumps_in(Footage(fast, Thresholds { speed: 2 })) == []
}

test "an object that clips a corner is seen for only two steps" {
  expect jumps("9,9,9/9,9,9/9,9,9 9,99,9/9,9,9/9,9,9 9,9,9/9,9,99/9,9,9 9,9,9/9,9,9/9,9,9") == []
}

test "motion doesn't excuse a change that's against it, much larger or far away" {
  expect jumps("10 30 50 20 90 110 130") == [4, 5]
  expect jumps("10 15 20 25 130 135 140") == [5]
  expect jumps("10,9,9 50,9,9 90,9,49 130,9,9 170,9,9") == [3, 4]
  expect jumps("10 50 90 130 130 130 130 130 130 170 130") == [10, 11]
}

test "faults don't excuse each other" {
  expect jumps("50 90 50 90 50") == [2, 3, 4, 5]
  expect jumps("50,50 90,10 50,50 90,10 50,50") == [2, 3, 4, 5]
  expect jumps("51 50 80 110 50 51") == [3, 4, 5]
}
