// Shots that are rendered on every Nth frame, run through the real main.
import server/scenarios { CommandResult, run_command }
import ./main as tool

// A still scene with a little noise.
fn lit(n: Int) -> Text { "{120 + n % 7},{160 + n % 3}/100,80" }

fn frames(
  shot: Str,
  numbers: [Int],
  look: fn(Int) -> Text,
  machine: Str = "ash",
  version: Int = 7,
) -> Text {
  numbers.map(n => "frame {shot} {n} {machine} {version} 2027-01-08T01:00:00Z {look(n)}\n").join("")
}

fn answer(options: Str, input: Str) -> CommandResult {
  var result = CommandResult {}
  scenarios.run(tool.main, autostart: false, () => { result = run_command(options, input: input) })
  result
}

fn redoing(stdout: Str) -> CommandResult { CommandResult { exit_code: 1, stdout } }

test "skipped frames aren't missing, and aren't counted" with scenarios {
  input = "shot dock 1-9 step 2\n" + frames("dock", [1, 3, 5, 7, 9], n => "{60 + 8 * n},160/100,80")
  expect answer("", input) == CommandResult { stdout: "Checked 5 frames. Nothing to redo.\n" }
}

test "a step that's longer than its shot leaves the first frame" with scenarios {
  expect answer("", "shot dock 5-20 step 100\n" + frames("dock", [5], lit))
    == CommandResult { stdout: "Checked 1 frame. Nothing to redo.\n" }
}

test "wanted frames can be missing, black or stale" with scenarios {
  input = "shot dock 1001-1040 step 4 version 7\n"
    + frames("dock", [1001, 1005, 1013, 1017, 1025, 1029, 1037], lit)
    + frames("dock", [1021], _ => "0,0/0,0")
    + frames("dock", [1033], lit, version: 6)
  expect answer("", input) == redoing("""
    Redo 3 of 10 frames:
      dock  1009  missing
      dock  1021  black
      dock  1033  stale

    """)
}

test "each shot has its own step" with scenarios {
  input = "shot dock 0-50 since 2027-01-08T00:00:00Z step 10\nshot pier 1-6 step 1\n"
    + frames("dock", [0, 10, 30, 40], lit)
    + frames("pier", [1, 2, 5, 6], lit)
  expect answer("--ranges", input) == redoing("dock 20,50\npier 3-4\n")
}

test "a range never runs across a skipped frame" with scenarios {
  input = "shot dock 1-8 step 2\n" + frames("dock", [1], lit)
  expect answer("--ranges", input) == redoing("dock 3,5,7\n")
  expect answer("", input) == redoing("""
    Redo 3 of 4 frames:
      dock  3  missing
      dock  5  missing
      dock  7  missing

    """)
}

test "cuts, holds and marks keep the shot's own numbers, and may name skipped frames"
    with scenarios {
  input = "shot dock 1-29 step 4\nreject dock 8-10 2027-01-08T09:00:00Z\n"
    + each("cut dock 17\nhold dock 17-29\n", "cut dock 14\nhold dock 18-29\n")
    + frames("dock", [1, 5, 9, 13], lit)
    + frames("dock", [17, 21, 25, 29], _ => "30,220/200,20")
  expect answer("--explain", input) == redoing("""
    Redo 1 of 8 frames:
      dock  9  rejected

    Faulty frames:
      dock  9  ash  2027-01-08T01:00:00Z  rejected at 2027-01-08T09:00:00Z

    """)
}

test "a wrong step is refused, with its line's number" with scenarios {
  stderr = "badframes: line 2: a step must be a whole number from 1 to 2147483647\n"
  expect answer("", "shot pier 1-1\nshot dock 1-9 step 0\n" + frames("pier", [1], lit))
    == CommandResult { exit_code: 2, stderr }
}

test "a skipped frame's render is no neighbor, and sets no version and makes no suspect"
    with scenarios {
  input = "shot dock 1-11 step 2\n"
    + frames("dock", [1, 3, 5, 7, 9, 11], lit)
    + frames("dock", [2], _ => "0,0/0,0", "elm")
    + frames("dock", [4], _ => "0,0/0,0", "elm", version: 9)
    + frames("dock", [6, 8, 10], _ => "250,250/250,250", "elm")
  expect answer(each("", "--explain"), input)
    == CommandResult { stdout: "Checked 6 frames. Nothing to redo.\n" }
}

test "nor is it redone if it clashes, or is rejected or distrusted" with scenarios {
  lines = """
    shot dock 1-6 step 2
    reject dock 4 2027-01-08T09:00:00Z
    distrust elm 2027-01-08T00:00:00Z 2027-01-08T09:00:00Z

    """
  input = lines + frames("dock", [1, 2, 3, 4, 5], lit) + frames("dock", [2, 6], lit, "elm")
  expect answer("--explain", input)
    == CommandResult { stdout: "Checked 3 frames. Nothing to redo.\n" }
}

test "but its line is refused for the usual mistakes" with scenarios {
  (line, problem) = each(
    (
      frames("dock", [2], _ => "120,300/100,80"),
      "a grid must be equal rows of numbers from 0 to 255, such as 10,20/30,40",
    ),
    (
      frames("dock", [2], _ => "120"),
      "the grid has a different shape from the shot's earlier ones",
    ),
    (frames("dock", [4], lit), "the frame is outside its shot's range"),
  )
  input = "shot dock 1-3 step 2\n" + frames("dock", [1], lit) + line + frames("dock", [3], lit)
  expect answer("", input)
    == CommandResult { exit_code: 2, stderr: "badframes: line 3: {problem}\n" }
}
