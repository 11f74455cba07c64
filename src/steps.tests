// Shots that are rendered on every Nth frame, run through the real main.
import server/scenarios
import ./kit/listings { frame_lines }
import ./kit/tool { answer, passing, passing_with, redoing, refusal }

// A still scene with a little noise, in which no two frames that the steps below want are equal.
fn wall(n: Int) -> Text { "{120 + n % 7},{160 + n % 3}/100,80" }

test "skipped frames aren't missing, and aren't counted" with scenarios {
  input =
    "shot dock 1-9 step 2\n" + frame_lines("dock", [1, 3, 5, 7, 9], n => "{60 + 8 * n},160/100,80")
  expect answer("", input) == passing(5)
}

test "a step that's longer than its shot leaves the first frame" with scenarios {
  expect answer("", "shot dock 5-20 step 100\n" + frame_lines("dock", [5], wall))
    == passing_with("Checked 1 frame. Nothing to redo.\n")
}

test "wanted frames can be missing, black or stale" with scenarios {
  input = "shot dock 1001-1040 step 4 version 7\n"
    + frame_lines("dock", [1001, 1005, 1013, 1017, 1025, 1029, 1037], wall)
    + frame_lines("dock", [1021], _ => "0,0/0,0")
    + frame_lines("dock", [1033], wall, version: 6)
  expect answer("", input) == redoing("""
    Redo 3 of 10 frames:
      dock  1009  missing
      dock  1021  black
      dock  1033  stale

    """)
}

test "each shot has its own step" with scenarios {
  input = "shot dock 0-50 since 2027-01-08T00:00:00Z step 10\nshot pier 1-6 step 1\n"
    + frame_lines("dock", [0, 10, 30, 40], wall)
    + frame_lines("pier", [1, 2, 5, 6], wall)
  expect answer("--ranges", input) == redoing("dock 20,50\npier 3-4\n")
}

test "a range never runs across a skipped frame" with scenarios {
  input = "shot dock 1-8 step 2\n" + frame_lines("dock", [1], wall)
  expect answer("--ranges", input) == redoing("dock 3,5,7\n")
  expect answer("", input) == redoing("""
    Redo 3 of 4 frames:
      dock  3  missing
      dock  5  missing
      dock  7  missing

    """)
}

test "cuts, holds and marks keep the shot's own numbers, and may name skipped frames"
    with scenarios {
  input = "shot dock 1-29 step 4\nreject dock 8-10 2027-01-08T09:00:00Z\n"
    + each("cut dock 17\nhold dock 17-29\n", "cut dock 14\nhold dock 18-29\n")
    + frame_lines("dock", [1, 5, 9, 13], wall)
    + frame_lines("dock", [17, 21, 25, 29], _ => "30,220/200,20")
  expect answer("--explain", input) == redoing("""
    Redo 1 of 8 frames:
      dock  9  rejected

    Faulty frames:
      dock  9  ash  2027-01-08T01:09:00Z  rejected at 2027-01-08T09:00:00Z

    """)
}

test "a wrong step is refused, with its line's number" with scenarios {
  expect answer("", "shot pier 1-1\nshot dock 1-9 step 0\n" + frame_lines("pier", [1], wall))
    == refusal("line 2: a step must be a whole number from 1 to 2147483647")
}

test "a skipped frame's render is no neighbor, and sets no version and makes no suspect"
    with scenarios {
  input = "shot dock 1-11 step 2\n"
    + frame_lines("dock", [1, 3, 5, 7, 9, 11], wall)
    + frame_lines("dock", [2], _ => "0,0/0,0", "elm")
    + frame_lines("dock", [4], _ => "0,0/0,0", "elm", version: 9)
    + frame_lines("dock", [6, 8, 10], _ => "250,250/250,250", "elm")
  expect answer(each("", "--explain"), input) == passing(6)
}

test "nor is it redone if it clashes, or is rejected or distrusted" with scenarios {
  lines = """
    shot dock 1-6 step 2
    reject dock 4 2027-01-08T09:00:00Z
    distrust elm 2027-01-08T00:00:00Z 2027-01-08T09:00:00Z

    """
  input =
    lines + frame_lines("dock", [1, 2, 3, 4, 5], wall) + frame_lines("dock", [2, 6], wall, "elm")
  expect answer("--explain", input) == passing(3)
}

test "but its line is refused for the usual mistakes" with scenarios {
  (line, problem) = each(
    (
      frame_lines("dock", [2], _ => "120,300/100,80"),
      "a grid must be equal rows of numbers from 0 to 255, such as 10,20/30,40",
    ),
    (
      frame_lines("dock", [2], _ => "120"),
      "the grid has a different shape from the shot's earlier ones",
    ),
    (frame_lines("dock", [4], wall), "the frame is outside its shot's range"),
  )
  input = "shot dock 1-3 step 2\n"
    + frame_lines("dock", [1], wall)
    + line
    + frame_lines("dock", [3], wall)
  expect answer("", input) == refusal("line 3: {problem}")
}
