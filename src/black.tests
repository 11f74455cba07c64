import server/scenarios
import ./kit/listings { listing_of }
import ./kit/shots { grids_of }
import ./kit/sketches { footage_of, numbers_of }
import ./kit/tool { answer, redoing }

fn black_frames(sketch: Str) -> List<Int> {
  footage = footage_of(sketch)
  numbers_of(footage, find_frames(footage))
}

fn black_tiles(sketch: Str) -> List<Int> {
  footage = footage_of(sketch)
  numbers_of(footage, find_tiles(footage).keys())
}

test "black frames are found anywhere, however many there are" {
  expect black_frames("80,90 0,4 80,90") == [2]
  expect black_frames("0,0 80,90 0,0 80,90 0,0") == [1, 3, 5]
  expect black_frames("0,0 0,1 0,0 0,0 0,0 80,90") == [1, 2, 3, 4, 5]
  expect black_frames("0,0 0,0") == [1, 2]
  expect black_frames("80,90 0,5 80,90") == []
}

test "a fade through black is no fault, but a black frame in a fade is" {
  expect black_frames("160 120 80 40 0 0 0 40 80 120") == []
  expect black_frames("200 180 160 140 _ _ _ _ _ _ 0") == []
  expect black_frames("240 200 160 0 80 40") == [4]
}

test "a light may leave a black picture by its edge, but not vanish from the middle" {
  expect black_frames("99,0,0,0 0,99,0,0 0,0,99,0 0,0,0,99 0,0,0,0") == []
  expect black_frames("99,0,0,0,0 0,99,0,0,0 0,0,99,0,0 0,0,0,99,0 _ 0,0,0,0,0") == []
  expect black_frames("99,0,0,0,0 0,99,0,0,0 0,0,0,0,0 0,0,0,99,0 0,0,0,0,99") == [3]
}

test "black tiles are found in runs, and beside a tile that's always black" {
  expect find_tiles(footage_of("0,80,90 0,80,0 0,80,90")) == Map.of_pairs([(1, 2)])
  expect black_tiles("80,90 80,0 81,0 _ 80,0 80,90 80,0") == [2, 3, 5, 7]
  expect black_tiles("0,90 0,0 0,90") == [2]
  expect black_tiles("80,12 80,0 80,12") == []
}

test "a black tile is found though a long gap follows it" {
  expect black_tiles("80,25 81,25 80,0 81,0 " + "_ ".repeat(20) + "80,25 81,25") == [3, 4]
}

test "a black object may move, but a pan doesn't hide a black tile" {
  expect black_tiles("0,99,99,99 99,0,99,99 99,99,0,99 99,99,99,0 99,99,99,99") == []
  expect black_tiles("""
    200,90,90,200,90 90,200,90,90,200 90,90,200,90,90 200,90,0,200,90 90,200,90,90,200
    90,90,200,90,90 200,90,90,200,90
    """)
    == [4]
}

test "a black bar may move by half a tile a frame" {
  expect black_tiles("""
    0,99,99,99 50,50,99,99 99,0,99,99 99,50,50,99 99,99,0,99 99,99,50,50 99,99,99,0
    """)
    == []
}

test "ground may open up inside a tile, or come in over the picture's edge" {
  expect black_tiles("""
    98,99,99,99,98 99,99,99,99,99 99,99,30,99,99 99,65,0,65,99 99,30,0,30,99 95,0,0,0,95 60,0,0,0,60
    """)
    == []
  expect black_tiles("""
    99,99,0,0,0,0 99,99,60,0,0,0 99,99,99,20,0,0 99,99,99,80,0,0 99,99,99,99,40,0 99,99,99,99,99,0
    40,99,99,99,99,60 0,80,99,99,99,99 0,20,99,99,99,99 0,0,60,99,99,99
    """)
    == []
}

test "a tile that stays black is still found inside something that moves" {
  expect black_tiles("""
    99,99,99,99,99,0,0,0,0 50,99,99,99,99,50,0,0,0 0,99,99,0,99,99,0,0,0 0,50,99,0,99,99,50,0,0
    0,0,99,99,99,99,99,0,0 0,0,50,99,99,99,99,50,0
    """)
    == [3, 4]
}

test "a flash doesn't make a black sky a fault" {
  expect black_tiles("80,0 80,200 80,0 80,0 80,0") == []
  expect black_tiles("0,0,80 0,0,80 0,90,80 ".repeat(3)) == []
  expect black_tiles("0 0 0 0 200 0 0 0 0 10 20 30 40 50 60") == []
}

test "a dropped tile is found in a walking figure, and in a dim set" with scenarios {
  var holed = grids_of(shots.walk)
  holed[14] = holed[14].replace("85,203,51,0,0,0,0/0,0,0,0,0,83", "85,0,51,0,0,0,0/0,0,0,0,0,83")
  expect answer("", listing_of(holed)) == redoing("Redo 1 of 26 frames:\n  a  15  black\n")
  expect answer("", listing_of(grids_of(shots.dim_set)))
    == redoing("Redo 4 of 20 frames:\n  a  8-11  black\n")
}
