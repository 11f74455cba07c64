// These tests run the real main on a simulated machine.
import server/scenarios { run_command, start_command }
import ./kit/listings { chunk, frame_lines, full_shot, grid_text, listing_of }
import ./kit/tool { answer, passing, passing_with, redoing, refusal, with_tool }
import ./kit/shots { grids_of }

const night = """
  shot dock 1-8 version 2 since 2027-01-07T20:00:00Z
  frame dock 1 ash 2 2027-01-08T01:00:00Z 50,60
  frame dock 4 elm 1 2027-01-08T01:00:00Z 50,60
  frame dock 5 ash 2 2027-01-08T01:10:00Z 51,60
  frame dock 6 elm 2 2027-01-06T01:10:00Z 51,60
  frame dock 7 ash 2 2027-01-08T01:20:00Z 51,61
  shot title 100-120
  """

test "prints the ranges to redo, from a file or standard input" with scenarios {
  stdout = """
    Redo 26 of 29 frames:
      dock   2-4      2 missing, 1 stale
      dock   6        stale
      dock   8        missing
      title  100-120  missing

    """
  with_tool(files: [("night", night)], () => {
    expect run_command("night") == redoing(stdout)
    expect run_command("", input: night) == redoing(stdout)
    expect run_command("-", input: night) == redoing(stdout)
  })
}

test "names the machine that the faults follow" with scenarios {
  input = full_shot("a", 9, n => {
    (machine, tile) = if n % 3 == 2 { ("elm", 0) } else { ("ash", 70) }
    (machine, "{50 + n},{tile}")
  })

  stdout = """
    Redo 3 of 9 frames:
      a  2  black
      a  5  black
      a  8  black

    Suspect machines:
      elm  3 of 3 faulty, against 0 of 6 by the others on 1 shared shot

    """
  expect answer("", input) == redoing(stdout)
}

test "asks about a jump or a still clip, until it's declared" with scenarios {
  input = listing_of(grids_of("50 51 90 91 30 30 30")) + "cut a 5\n"
  stdout = """
    Checked 7 frames. Nothing to redo.

    Worth a look:
      a  a lasting change between frames 2 and 3: is it a cut?
      a  one picture from frame 5 to 7: is it a hold?

    """
  expect answer("", input) == passing_with(stdout)
  expect answer("", input + "cut a 3\nhold a 5-7\n") == passing(7)
}

test "--ranges prints a line for each shot that has any" with scenarios {
  with_tool(files: [("night", night)], () => {
    expect run_command("--ranges night") == redoing("dock 2-4,6,8\ntitle 100-120\n")
    expect run_command("--ranges", input: listing_of(grids_of("50 51"))) == passing_with("")
    expect run_command("--ranges --explain night").exit_code == 2
  })
}

test "--explain says what's wrong with each frame" with scenarios {
  input = """
    shot a 1-12 since 2027-01-08T00:00:00Z
    frame a 1 ash 2 2027-01-08T01:00:00Z 10,70
    frame a 2 ash 2 2027-01-08T01:00:00Z 20,70
    frame a 3 elm 2 2027-01-08T01:00:00Z 20,70
    frame a 4 ash 2 2027-01-08T01:00:00Z 40,70
    frame a 5 elm 2 2027-01-08T01:00:00Z 50,0
    frame a 6 ash 2 2027-01-08T01:00:00Z 60,70
    frame a 7 elm 2 2027-01-08T01:00:00Z 0,0
    frame a 8 elm 2 2027-01-08T01:00:00Z 200,70
    frame a 9 ash 2 2027-01-08T01:00:00Z 90,70
    frame a 10 elm 1 2027-01-08T03:00:00+01:00 100,70
    frame a 11 ash 2 2027-01-07T01:00:00Z 110,70
    frame a 12 ash 2 2027-01-08T01:00:00Z 120,70
    frame a 12 elm 2 2027-01-08T01:00:00Z 120,70
    """
  stdout = """
    Redo 7 of 12 frames:
      a  3      frozen
      a  5      black
      a  7-8    1 black, 1 flicker
      a  10-12  2 stale, 1 clashing

    Faulty frames:
      a  3   elm  2027-01-08T01:00:00Z  repeats frame 2
      a  5   elm  2027-01-08T01:00:00Z  black at column 2, row 1
      a  7   elm  2027-01-08T01:00:00Z  black all over
      a  8   elm  2027-01-08T01:00:00Z  flickers at column 1, row 1
      a  10  elm  2027-01-08T02:00:00Z  made from version 1, not 2
      a  11  ash  2027-01-07T01:00:00Z  finished before the shot's since time
      a  12  elm  2027-01-08T01:00:00Z  a different render finished at the same time

    Suspect machines:
      elm  5 of 5 faulty, against 0 of 5 by the others on 1 shared shot
             a: 5 of 5 faulty, against 0 of 5 by the others

    """
  expect answer("--explain", input) == redoing(stdout)
}

test "each threshold can be set" with scenarios {
  faint = listing_of(grids_of("50 58 50"))
  gray = listing_of(grids_of("16 16"))
  fast = listing_of(grids_of("99,9,9,9,9,9,9 9,9,99,9,9,9,9 9,9,9,9,99,9,9 9,9,9,9,9,9,99"))
  expect answer("--ranges", faint).stdout == ""
  expect answer("--ranges --tolerance 7", faint).stdout == "a 2\n"
  expect answer("--ranges", gray).stdout == ""
  expect answer("--ranges --black 16", gray).stdout == "a 1-2\n"
  expect answer("--ranges", fast).stdout == "a 1-4\n"
  expect answer("--ranges --speed 2", fast).stdout == ""
  expect answer("--speed 0", fast).exit_code == 2
}

// A shot named car, rendered by ash, elm and oak in turn. Each of `rows` gives a frame `height`
// rows alike, between two rows of any ground. The holes are by frame, column and row, from 1.
fn car_shot(rows: [List<Int>], height: Int, ground: Int?, holes: [(Int, Int, Int)] = []) -> Text {
  width = rows[0].size
  margin = if ground is some(value) { List.filled(width, value) } else { List<Int>() }
  full_shot("car", rows.size, n => {
    var tiles = margin + List.filled(height, rows[n - 1]).flat_map(row => row) + margin
    for (frame, column, row) in holes {
      if frame == n { tiles[(row - 1) * width + column - 1] = 0 }
    }

    (["ash", "elm", "oak"][(n - 1) % 3], grid_text(tiles, width))
  })
}

// A row for each frame, in which `shape` moves right by this many half tiles a frame.
fn sliding(shape: [Int], halves: Int, ground: Int, width: Int, frames: Int) -> List<List<Int>> {
  List.filled_by(frames, frame => List.filled_by(width, column => {
    start = 2 * column - halves * frame
    [start, start + 1].sum(half => shape.get(half.floor_div(2)) else ground) / 2
  }))
}

test "a black tile in a moving object is redone, and its neighbors aren't" with scenarios {
  box = [0, 200, 200, 200, 200]
  thin = car_shot(sliding([200, 200, 200], 1, 0, width: 8, frames: 8), 1, 0, [(4, 4, 2)])
  tall = car_shot(sliding(box, 1, 0, width: 10, frames: 10), 3, 0, [(4, 6, 2)])
  elms =
    car_shot(sliding(box, 1, 0, width: 12, frames: 12), 3, 0, [(2, 4, 2), (5, 6, 4), (8, 7, 2)])
  on_gray = car_shot(sliding([30, 200, 200, 200], 2, 30, width: 12, frames: 8), 3, 30, [(4, 6, 3)])
  explained = """
    Redo 1 of 10 frames:
      car  4  black

    Faulty frames:
      car  4  ash  2027-01-08T01:04:00Z  black at column 6, row 2

    """
  naming_elm = """
    Redo 3 of 12 frames:
      car  2  black
      car  5  black
      car  8  black

    Suspect machines:
      elm  3 of 4 faulty, against 0 of 8 by the others on 1 shared shot

    """
  expect answer("", thin) == redoing("Redo 1 of 8 frames:\n  car  4  black\n")
  expect answer("--explain", tall) == redoing(explained)
  expect answer("", elms) == redoing(naming_elm)
  expect answer("--ranges", on_gray) == redoing("car 4\n")
}

test "a black tile at an object's leading edge doesn't get the frames before it redone"
    with scenarios {
  input = car_shot(sliding([0, 200, 200, 200, 200], 2, 0, width: 14, frames: 8), 3, 0, [(3, 7, 3)])
  expect answer("--ranges", input) == redoing("car 3\n")
}

test "a whole object, a gap between two and a passing bar are no faults" with scenarios {
  box = [200, 200, 200]
  whole = car_shot(sliding(box, 1, 0, width: 8, frames: 8), 1, 0)
  gap = car_shot(sliding([200, 200, 0, 200, 200], 2, 0, width: 14, frames: 8), 1, 0)
  bar = car_shot(sliding([200, 0], 2, 200, width: 10, frames: 8), 3, none)
  restarted = sliding(box, 1, 0, width: 8, frames: 5) + sliding(box, 1, 0, width: 8, frames: 4)
  for input in [whole, gap, bar] { expect answer("", input) == passing(8) }

  expect answer("", car_shot(restarted, 1, 0) + "cut car 6\n") == passing(9)
}

test "a walk over black passes, even from mid-stride" with scenarios {
  expect answer("", listing_of(grids_of(shots.walk))) == passing(26)
  expect answer("", listing_of(grids_of(shots.mid_stride))) == passing(20)
}

test "a dropped tile is found in a walking figure, and in a dim set" with scenarios {
  var holed = grids_of(shots.walk)
  holed[14] = holed[14].replace("85,203,51,0,0,0,0/0,0,0,0,0,83", "85,0,51,0,0,0,0/0,0,0,0,0,83")
  expect answer("", listing_of(holed)) == redoing("Redo 1 of 26 frames:\n  a  15  black\n")
  expect answer("", listing_of(grids_of(shots.dim_set)))
    == redoing("Redo 4 of 20 frames:\n  a  8-11  black\n")
}

test "the frozen frames of a car's entrance are redone alone" with scenarios {
  once = grids_of(shots.entrance)
  var thrice = copy once
  for index in 11..13 { thrice[index] = once[10] }
  expect answer("", listing_of(once)) == redoing("Redo 1 of 24 frames:\n  a  11  frozen\n")
  expect answer("", listing_of(thrice)) == redoing("Redo 3 of 24 frames:\n  a  11-13  frozen\n")
}

test "two equal frames pass at a swing's turn, but not if they're frozen or too bright"
    with scenarios {
  expect answer("", listing_of(grids_of(shots.swing))) == passing(12)
  expect answer("", listing_of(grids_of(shots.frozen_swing)))
    == redoing("Redo 1 of 12 frames:\n  a  7  frozen\n")
  expect answer("", listing_of(grids_of(shots.bright_pair)))
    == redoing("Redo 2 of 12 frames:\n  a  6-7  flicker\n")
}

test "a swing passes if its shot begins or ends soon after the turn" with scenarios {
  swing = grids_of(shots.swing)
  expect answer("", listing_of(swing[2..])) == passing(10)
  expect answer("", listing_of(swing[4..])) == passing(8)
  expect answer("", listing_of(swing[..9])) == passing(9)
}

test "a black patch in a lit wall is redone, though most frames have it" with scenarios {
  input = full_shot("wall", 20, n => {
    (machine, patch) = if n <= 4 { ("ash", "90,90") } else { ("elm", "0,0") }
    (machine, "{100 + n % 2},90,90,90/90,{patch},90/90,90,90,{90 + n % 3}")
  })

  stdout = """
    Redo 16 of 20 frames:
      wall  5-20  black

    Suspect machines:
      elm  16 of 16 faulty, against 0 of 4 by the others on 1 shared shot

    """
  expect answer("", input) == redoing(stdout)
}

test "a black sky is trusted over four flashes in it" with scenarios {
  grids = List.filled_by(20, index => {
    flash = if index % 5 == 2 { 90 } else { 0 }
    "0,0,0,0/0,{flash},0,0/0,0,0,0/{101 - index % 2},90,90,{90 + (index + 1) % 3}"
  })

  expect answer("--ranges", listing_of(grids)) == redoing("a 3,8,13,18\n")
}

test "after a rollback, a leftover of the newer version is redone alone" with scenarios {
  input = "shot back 1-12 since 2027-01-08T01:01:00Z\n"
    + frame_lines("back", chunk(1, 11), n => "{100 + n % 2},90/90,{90 + n % 3}", "elm")
    + "frame back 12 ash 8 2027-01-08T00:05:00Z 100,90/90,90\n"
  expect answer("", input) == redoing("Redo 1 of 12 frames:\n  back  12  stale\n")
}

test "a black frame in an entrance is redone, and the frame before it isn't" with scenarios {
  rows = """
    0,0,0 0,0,0 0,0,0 0,0,0 37,0,0 0,0,0 114,0,0 154,0,0 156,39,0 158,79,0 160,120,0 162,162,0
    164,164,41 166,166,83 168,168,126 170,170,170
    """
  bare = "0,0,0,0,0,0,0,0"
  grids = rows.words().map(row => "{bare}/{row},0,0,0,0,0/{row},0,0,0,0,0/{bare}")
  expect answer("", listing_of(grids)) == redoing("Redo 1 of 16 frames:\n  a  6  black\n")
}

test "a black frame in a fade is redone, and the black after the fade isn't" with scenarios {
  fade = """
    120,160,200/80,160,120 121,160,200/80,160,121 120,160,200/80,160,122 121,160,200/80,160,120
    120,160,200/80,160,121 106,140,175/70,140,107 90,120,150/60,120,90 76,100,125/50,100,76
    60,80,100/40,80,61 45,60,75/30,60,45 0,0,0/0,0,0 15,20,25/10,20,15
    """
  expect answer("", listing_of(grids_of(fade + " 0,0,0/0,0,0".repeat(8))))
    == redoing("Redo 1 of 20 frames:\n  a  11  black\n")
}

test "a swing that turns just after its shot begins passes, but a flash there doesn't"
    with scenarios {
  rows = """
    30,30,30,30,175,200,200,55 30,30,30,30,135,200,200,95 30,30,30,30,116,200,200,114
    30,30,30,30,121,200,200,109 30,30,30,30,148,200,200,82 30,30,30,30,196,200,200,34
    30,30,30,92,200,200,138,30 30,30,30,172,200,200,58,30 30,30,88,200,200,142,30,30
    30,30,177,200,200,53,30,30 30,91,200,200,139,30,30,30 30,166,200,200,64,30,30,30
    55,200,200,175,30,30,30,30 95,200,200,135,30,30,30,30 114,200,200,116,30,30,30,30
    109,200,200,121,30,30,30,30
    """
  ground = "30,30,30,30,30,30,30,30"
  swing = rows.words().map(row => "{ground}/{row}/{row}/{ground}")
  var flashed = copy swing
  flashed[0] = swing[0].replace("30", "80").replace("175,200,200,55", "225,250,250,105")
  expect answer("", listing_of(swing)) == passing(16)
  expect answer("", listing_of(flashed)) == redoing("Redo 1 of 16 frames:\n  a  1  flicker\n")
}

test "a pan over a night city passes, but a hole in it is redone" with scenarios {
  city = grids_of(shots.city)
  var holed = copy city
  holed[10] = city[10].replace("/160,180,180,200", "/160,180,0,200")
  expect answer("", listing_of(city)) == passing(16)
  expect answer("", listing_of(holed)) == redoing("Redo 1 of 16 frames:\n  a  11  black\n")
}

test "a good night exits with 0" with scenarios {
  expect answer("", "shot a 1\r\nframe a 1 m 1 2027-01-08T01:00:00Z 90\r\n")
    == passing_with("Checked 1 frame. Nothing to redo.\n")
}

// Changes one byte of a valid listing, or truncates it there.
test "a damaged listing gets a report or a refusal" (position: u16, new_byte: u8?) with scenarios {
  var input = copy night.bytes
  index = Int(position) % input.size
  if new_byte is some(byte) { input[index] = byte } else { input.truncate(index) }
  result = answer("", input)
  expect result.exit_code == if result.stdout.is_empty() { 2 } else { 1 }
}

test "a reader that goes away ends the tool with 141" with scenarios {
  with_tool(files: [("night", night)], () => {
    process = start_command("night")
    process.close_output()
    expect process.wait_for_exit(1m) == 141
  })
}
