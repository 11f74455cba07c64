// Damages the listing of a good night, and asks a plain model which line is the first that's wrong.
import time
import server/scenarios { run_command }
import ./kit/listings { frame_lines, listing_of, still }
import ./kit/shots { grids_of }
import ./kit/tool { answer, passing, redoing, refusal, with_tool }

// It would still be a good night without its cuts, holds, marks or distrust, its overwritten render
// or its last shot, so a bad line that was skipped would show as an exit code of 0.
const good_night = """
  # All is well.
  distrust elm 2027-01-08T00:00:00Z 2027-01-08T00:30:00Z
  shot a 1-3 version 2 since 2027-01-07T20:00:00Z
  cut a 3
  hold a 1-2
  reject a 2-3 2027-01-08T00:30:00Z
  frame a 2 elm 1 2027-01-08T00:00:00Z 0,0/0,0
  frame a 1 ash v2 2027-01-08T01:00:00Z 50,60/70,80
  frame a 2 ash 2 2027-01-08T02:00:00+01:00 51,60/70,80
  frame a 3 oak 2 2027-01-08T01:00:00Z 52,60/70,80  # Again.

  shot b 7-9 step 3 version 1
  frame b 7 ash 1 2027-01-08T01:00:00Z 90
  hold b 7
  approve b 7 2027-01-08T09:00:00Z

  """

fn is_number(word: Str, highest: Int) -> Bool {
  word.bytes.all(byte => byte.is_digit()) and word.to_int() is some(number) and number <= highest
}

fn range_of(word: Str) -> (Int, Int)? {
  ends = word.split('-').list()
  if ends.size > 2 or not ends.all(end => is_number(end, 2_147_483_647)) { return none }
  (first, last) = (try ends[0].to_int(), try ends[ends.size - 1].to_int())
  if first <= last { (first, last) } else { none }
}

fn is_version(word: Str) -> Bool { is_number(word.trim_prefix("v"), Int.max_value()) }

fn is_time(word: Str) -> Bool { time.parse(word) is not none }

fn is_setting(words: [Str]) -> Bool {
  match words {
    ["version", version] => is_version(version)
    ["since", since] => is_time(since)
    ["step", step] => is_number(step, 2_147_483_647) and step.to_int() != 0
    else => false
  }
}

fn are_settings(words: [Str]) -> Bool {
  words.chunks(2).all(setting => is_setting(setting) and words.count(it => it == setting[0]) == 1)
}

// The length of each row.
fn shape_of(grid: Str) -> List<Int>? {
  rows = grid.split('/').map(row => row.split(',').list())
  is_grid = rows.all(row => row.size == rows[0].size and row.all(tile => is_number(tile, 255)))
  if is_grid { rows.map(row => row.size) } else { none }
}

data Model { ranges: Map<Text, (Int, Int)> = Map(), shapes: Map<Text, List<Int>> = Map() }

fn Model.has(self, shot: Str, frames: Str) -> Bool {
  (some(whole), some(part)) = (@ranges.get(shot), range_of(frames)) else return false
  whole.0 <= part.0 and part.1 <= whole.1
}

fn Model.accepts(edit self, line: [u8]) -> Bool {
  if line.trim().has('\r') { return false }
  all = (line.utf8() else return false).words().list()
  words = all[..all.find_where(word => word.starts_with("#")) else all.size]
  if words.any(word => word.has_controls()) { return false }
  match words {
    [] => true
    ["shot", shot, frames, ..] => range_of(frames) is some(range)
      and @ranges.put(shot, range) is none
      and are_settings(words[3..])
    ["cut", shot, frame] => @has(shot, frame) and not frame.has('-')
    ["hold", shot, frames] => @has(shot, frames)
    ["approve" | "reject", shot, frames, looked] => @has(shot, frames) and is_time(looked)
    ["distrust", _, from, to] =>
      time.parse(from) is some(start) and time.parse(to) is some(end) and start <= end
    ["frame", shot, frame, _, version, finished, grid] => {
      shape = shape_of(grid) else return false
      is_alike = @shapes.get_or_insert(shot, shape) == shape
      is_alike
        and @has(shot, frame)
        and not frame.has('-')
        and is_version(version)
        and is_time(finished)
    }
    else => false
  }
}

// How the message has to begin, or none if the listing has to be accepted.
fn refusal_of(input: [u8]) -> Text? {
  var model = Model {}
  for index, line in input.split('\n').list() {
    if not model.accepts(line) { return "badframes: line {index + 1}: " }
  }

  if model.ranges.is_empty() { "badframes: the listing declares no shots" } else { none }
}

fn expect_model_answer(input: [u8]) {
  result = run_command("", input: input)
  if refusal_of(input) is some(message) {
    expect (result.exit_code, result.stdout) == (2, "")
    expect result.stderr.starts_with(message)
  } else {
    expect result.stderr == ""
    expect result.stdout.starts_with(if result.exit_code == 0 { "Checked " } else { "Redo " })
  }
}

test "the night is good until it's damaged" with scenarios {
  expect refusal_of(good_night) is none
  expect answer("", good_night) == passing(4)
}

type Damage = replace(u8) | insert(u8) | remove | truncate

test "a damaged byte is refused just if it makes a line wrong" (position: u16, damage: Damage)
    with scenarios {
  var input = copy good_night.bytes
  at = Int(position) % input.size
  match damage {
    :replace(byte) => input[at] = byte
    :insert(byte) => input.insert(at, byte)
    :remove => _ = input.remove(at)
    :truncate => input.truncate(at)
  }

  with_tool(() => expect_model_answer(input))
}

// Each of these is right somewhere in a listing, or very nearly.
const other_words = [
  "",
  "x y",
  "a",
  "b",
  "shot",
  "cut",
  "hold",
  "approve",
  "distrust",
  "0",
  "4",
  "1-2",
  "2-1",
  "1-4",
  "+1",
  "v1",
  "256",
  "2147483648",
  "version",
  "since",
  "step",
  "2027-01-08T01:00:00",
  "2027-02-30T01:00:00Z",
  "2027-01-08T01:00:00Z",
  "1,2,3,4",
  "1,2/3",
  "\u{1b}",
]

test "a wrong word, anywhere, is refused just if it makes a line wrong" with scenarios {
  lines = good_night.lines()
  index = each(0..lines.size)
  words = lines[index].words().list()
  with_tool(() => {
    for at in 0..=words.size {
      for other in other_words {
        line = (words[..at] + [other] + words[min(at + 1, words.size)..]).join(" ")
        expect_model_answer((lines[..index] + [line[..]] + lines[index + 1..]).join("\n"))
      }
    }
  })
}

test "whatever ends each line, a listing is refused or else read in full" (choices: [u8; 6])
    with scenarios {
  lines = ["shot a 1-2  # One.", "# Two.", "shot b 1-3", "", "shot c 4 # Three.", "shot d 5"]
  ends = choices.map(choice => ["\n", "\r\n", "\r", "\n\r", "\r\r\n"][Int(choice) % 5])
  input = List.filled_by(lines.size, at => lines[at] + ends[at]).join("")
  result = answer("--ranges", input)
  if result.exit_code == 2 {
    expect result.stdout == "" and ends.has("\r")
  } else {
    expect result == redoing("a 1-2\nb 1-3\nc 4\nd 5\n")
  }
}

test "a listing that can't be understood is refused" with scenarios {
  with_tool(() => {
    expect run_command("x") == refusal("\"x\": no such file or folder")
    expect run_command("", input: "# nothing\n") == refusal("the listing declares no shots")
    expect run_command("", input: "shot a 1-2\n\ncut a 3")
      == refusal("line 3: the frame is outside its shot's range")
  })
}

test "a comment that ends in a lone CR doesn't hide the shot after it" with scenarios {
  result = answer("", listing_of(grids_of("50 51")) + "# Next.\rshot b 1-100\r")
  expect (result.exit_code, result.stdout) == (2, "")
}

test "distrust that ends before it begins is refused" with scenarios {
  lines = """
    shot dock 1-2
    approve dock 1-2 2027-01-08T09:00:00Z
    distrust elm 2027-01-08T02:00:00Z 2027-01-08T01:00:00Z

    """
  expect answer("", lines + frame_lines("dock", [1, 2], still))
    == refusal("line 3: the period ends before it begins")
}

test "a listing that breaks off before its first shot is no good night" with scenarios {
  expect answer("", "# The farm's script died here.\n") == refusal("the listing declares no shots")
}
