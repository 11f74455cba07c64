// Blacks out one frame of an entrance, an exit or a fade. fades.tests does so on drawn curves.
import server/scenarios
import ./kit/checks { expect_each_redone_alone }
import ./kit/listings { listing_of }
import ./kit/scenes { Drive }
import ./kit/shots { grids_of }
import ./kit/tool { answer, redoing }

test "one black frame is redone alone, wherever a car is on its way in or out" (drive: Drive) {
  expect_each_redone_alone(drive.frames(ground: 0))
}

test "a black frame in an entrance is redone, and the frame before it isn't" with scenarios {
  rows = """
    0,0,0 0,0,0 0,0,0 0,0,0 37,0,0 0,0,0 114,0,0 154,0,0 156,39,0 158,79,0 160,120,0 162,162,0
    164,164,41 166,166,83 168,168,126 170,170,170
    """
  bare = "0,0,0,0,0,0,0,0"
  grids = rows.words().map(row => "{bare}/{row},0,0,0,0,0/{row},0,0,0,0,0/{bare}")
  expect answer("", listing_of(grids)) == redoing("Redo 1 of 16 frames:\n  a  6  black\n")
}

test "a black frame in a fade is redone, and the black after the fade isn't" with scenarios {
  fade = """
    120,160,200/80,160,120 121,160,200/80,160,121 120,160,200/80,160,122 121,160,200/80,160,120
    120,160,200/80,160,121 106,140,175/70,140,107 90,120,150/60,120,90 76,100,125/50,100,76
    60,80,100/40,80,61 45,60,75/30,60,45 0,0,0/0,0,0 15,20,25/10,20,15
    """
  expect answer("", listing_of(grids_of(fade + " 0,0,0/0,0,0".repeat(8))))
    == redoing("Redo 1 of 20 frames:\n  a  11  black\n")
}
