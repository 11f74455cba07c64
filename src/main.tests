// Tries the command itself: its input, its options, its reports and its exit codes.
import server/scenarios { run_command, start_command }
import ./kit/listings { full_shot, grid_text, listing_of, plain }
import ./kit/shots { grids_of }
import ./kit/tool { answer, passing, passing_with, redoing, with_tool }

const night = """
  shot dock 1-8 version 2 since 2027-01-07T20:00:00Z
  frame dock 1 ash 2 2027-01-08T01:00:00Z 50,60
  frame dock 4 elm 1 2027-01-08T01:00:00Z 50,60
  frame dock 5 ash 2 2027-01-08T01:10:00Z 51,60
  frame dock 6 elm 2 2027-01-06T01:10:00Z 51,60
  frame dock 7 ash 2 2027-01-08T01:20:00Z 51,61
  shot title 100-120
  """

test "prints the ranges to redo, from a file or standard input" with scenarios {
  stdout = """
    Redo 26 of 29 frames:
      dock   2-4      2 missing, 1 stale
      dock   6        stale
      dock   8        missing
      title  100-120  missing

    """
  with_tool(files: [("night", night)], () => {
    expect run_command("night") == redoing(stdout)
    expect run_command("", input: night) == redoing(stdout)
    expect run_command("-", input: night) == redoing(stdout)
  })
}

test "asks about a jump or a still clip, until it's declared" with scenarios {
  input = listing_of(grids_of("50 51 90 91 30 30 30")) + "cut a 5\n"
  stdout = """
    Checked 7 frames. Nothing to redo.

    Worth a look:
      a  a lasting change between frames 2 and 3: is it a cut?
      a  one picture from frame 5 to 7: is it a hold?

    """
  expect answer("", input) == passing_with(stdout)
  expect answer("", input + "cut a 3\nhold a 5-7\n") == passing(7)
}

test "--ranges prints a line for each shot that has any" with scenarios {
  with_tool(files: [("night", night)], () => {
    expect run_command("--ranges night") == redoing("dock 2-4,6,8\ntitle 100-120\n")
    expect run_command("--ranges", input: listing_of(grids_of("50 51"))) == passing_with("")
    expect run_command("--ranges --explain night").exit_code == 2
  })
}

test "--explain says what's wrong with each frame" with scenarios {
  input = """
    shot a 1-12 since 2027-01-08T00:00:00Z
    frame a 1 ash 2 2027-01-08T01:00:00Z 10,70
    frame a 2 ash 2 2027-01-08T01:00:00Z 20,70
    frame a 3 elm 2 2027-01-08T01:00:00Z 20,70
    frame a 4 ash 2 2027-01-08T01:00:00Z 40,70
    frame a 5 elm 2 2027-01-08T01:00:00Z 50,0
    frame a 6 ash 2 2027-01-08T01:00:00Z 60,70
    frame a 7 elm 2 2027-01-08T01:00:00Z 0,0
    frame a 8 elm 2 2027-01-08T01:00:00Z 200,70
    frame a 9 ash 2 2027-01-08T01:00:00Z 90,70
    frame a 10 elm 1 2027-01-08T03:00:00+01:00 100,70
    frame a 11 ash 2 2027-01-07T01:00:00Z 110,70
    frame a 12 ash 2 2027-01-08T01:00:00Z 120,70
    frame a 12 elm 2 2027-01-08T01:00:00Z 120,70
    """
  stdout = """
    Redo 7 of 12 frames:
      a  3      frozen
      a  5      black
      a  7-8    1 black, 1 flicker
      a  10-12  2 stale, 1 clashing

    Faulty frames:
      a  3   elm  2027-01-08T01:00:00Z  repeats frame 2
      a  5   elm  2027-01-08T01:00:00Z  black at column 2, row 1
      a  7   elm  2027-01-08T01:00:00Z  black all over
      a  8   elm  2027-01-08T01:00:00Z  flickers at column 1, row 1
      a  10  elm  2027-01-08T02:00:00Z  made from version 1, not 2
      a  11  ash  2027-01-07T01:00:00Z  finished before the shot's since time
      a  12  elm  2027-01-08T01:00:00Z  a different render finished at the same time

    Suspect machines:
      elm  5 of 5 faulty, against 0 of 5 by the others on 1 shared shot
             a: 5 of 5 faulty, against 0 of 5 by the others

    """
  expect answer("--explain", input) == redoing(stdout)
}

test "each threshold can be set" with scenarios {
  faint = listing_of(grids_of("50 58 50"))
  gray = listing_of(grids_of("16 16"))
  fast = listing_of(grids_of("99,9,9,9,9,9,9 9,9,99,9,9,9,9 9,9,9,9,99,9,9 9,9,9,9,9,9,99"))
  expect answer("--ranges", faint).stdout == ""
  expect answer("--ranges --tolerance 7", faint).stdout == "a 2\n"
  expect answer("--ranges", gray).stdout == ""
  expect answer("--ranges --black 16", gray).stdout == "a 1-2\n"
  expect answer("--ranges", fast).stdout == "a 1-4\n"
  expect answer("--ranges --speed 2", fast).stdout == ""
  expect answer("--speed 0", fast).exit_code == 2
}

test "a good night exits with 0" with scenarios {
  expect answer("", "shot a 1\r\nframe a 1 m 1 2027-01-08T01:00:00Z 90\r\n")
    == passing_with("Checked 1 frame. Nothing to redo.\n")
}

// Changes one byte of a valid listing, or truncates it there.
test "a damaged listing gets a report or a refusal" (position: u16, new_byte: u8?) with scenarios {
  var input = copy night.bytes
  index = Int(position) % input.size
  if new_byte is some(byte) { input[index] = byte } else { input.truncate(index) }
  result = answer("", input)
  expect result.exit_code == if result.stdout.is_empty() { 2 } else { 1 }
}

test "a reader that goes away ends the tool with 141" with scenarios {
  with_tool(files: [("night", night)], () => {
    process = start_command("night")
    process.close_output()
    expect process.wait_for_exit(1m) == 141
  })
}

// Seven still frames, but for the middle tile of the fourth.
fn gray_speck() -> Text {
  full_shot("gray", 7, n => {
    ("ash", "{100 + n % 2},100,100/100,{if n == 4 { 16 } else { 100 }},100/100,100,100")
  })
}

test "a change has to be over the tolerance, and a tile is black right up to --black"
    with scenarios {
  input = [("faint", 59), ("edge", 57)]
    .map(((name, peak)) => listing_of([50, 51, 50, peak, 50, 51, 50].map(it => plain(it)), name))
    .join("")
  expect answer("--tolerance 7 --black 16", input + gray_speck())
    == redoing("Redo 2 of 21 frames:\n  faint  4  flicker\n  gray   4  black\n")
}

// README.md gives this as a limit.
test "with the usual thresholds, one tile's flicker passes in so short and small a clip"
    with scenarios {
  expect answer("", gray_speck()) == passing(7)
}

test "a bird may cross two tiles in a frame, if --speed says so" with scenarios {
  input = full_shot("bird", 10, n => {
    row = List.filled_by(20, column => if -3 <= column - 2 * n <= 0 { 200 } else { 60 })
    ("ash", grid_text(row + row, 20))
  })

  expect answer("--speed 2", input) == passing(10)
}
