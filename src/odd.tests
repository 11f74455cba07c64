// Deals clips out in chunks, and spoils one machine's.
import random
import server/scenarios
import ./grids { Grid }
import ./kit/checks { findings_in, findings_without_machines }
import ./kit/listings { chunk, frame_lines, full_shot, maker, plain, still, too_dark }
import ./kit/tool { answer, redoing }

// A still scene with a little noise, at this percentage of its light.
fn wall(number: Int, light: Int) -> Grid {
  tiles = [120 + number % 2, 160 + number % 3, 100, 80 + number / 2 % 2]
  Grid { width: 2, tiles: tiles.map(value => u8(min(value * light / 100, 255))) }
}

table light_of(sign: u8) -> Int {
  '-'  => 75
  '+'  => 150
  '0'  => 0
  else => 100
}

// Each word is a machine's letter, a sign for its light, and a count, so "e-30" is thirty dark
// frames by e. The frames are numbered from 1, and those by `_` are missing.
fn dealt(deal: Str) -> List<Frame> {
  var frames = List<Frame>(), number = 0
  for word in deal.words() {
    for _ in 0..(word[2..].to_int() else panic("a bad deal")) {
      number += 1
      if word.starts_with("_") { continue }
      frames.push(Frame { number, grid: wall(number, light_of(word[1])), machine: word[..1] })
    }
  }

  frames
}

// The ranges to redo, and then a question mark for each line that's worth a look.
fn judged(deal: Str) -> Text {
  frames = dealt(deal)
  findings = findings_in(frames)
  runs = frames
    .chunks_by(frame => findings.faults.has(frame.number))
    .filter(run => findings.faults.has(run[0].number))
    .map(run => Span { first: run[0].number, last: run[run.size - 1].number }.label())
  runs.join(",") + "?".repeat(findings.doubts.size)
}

fn has_no_odd_machine(deal: Str) -> Bool {
  findings_in(dealt(deal)) == findings_without_machines(dealt(deal))
}

test judged {
  "a=35 b=35 e-30"                  => "71-100"
  "e-30 a=35 b=35"                  => "1-30"
  "a=10 e-80 b=10"                  => "11-90"
  "a=10 b=10 e+80"                  => "21-100"
  "a=4 e-9 b=4 e-9 a=4 e-9"         => "5-13,18-26,31-39"
  "a=1 e-1 b=1 e-1 a=1 e-1 b=1 e-1" => "2,4,6,8"
  "a=10 b=10 _=3 e-30"              => "24-53"
  "a=1 e-2 b=1"                     => "2-3"
}

test "another lasting change is still worth a look, but not one across the odd chunk" {
  expect judged("e-60 a=30 a+10 b+20") == "1-60?"
  expect judged("a=30 b=30 e-50 e+50") == "61-160?"
  expect judged("a=10 e-30 b+20") == "11-40"
}

test "no machine is odd with two machines, two bad ones or a change inside a chunk" {
  expect has_no_odd_machine(
    each(
      "a=10 e-80 a=10",
      "a=30 e-30",
      "a=30 b=30 e-30 f-30",
      "a=30 f+30 b=30 e-30",
      "a=30 b=30 e=1 e-30",
      "a=30 b=29 b-1 e-30",
      "a=30 b=30 e-30 a=30 e=30",
    )
  )
}

type Chunk = Int where 4 <= it <= 60

test "however a still clip is dealt, just the odd machine's frames are redone" (
  seed: u64,
  longest: Chunk,
) {
  var rng = random.new(seed), crew: List<Str> = ["a=", "b=", ["e-", "e+"][rng.below(2)]]
  for _ in 0..rng.below(6) { crew.push(["a=", "b=", "c=", crew[2]][rng.below(4)]) }
  rng.shuffle(edit crew)
  frames = dealt(crew.map(machine => "{machine}{rng.between(2, longest)}").join(" "))
  findings = findings_in(frames)
  expect findings.doubts == []
  for frame in frames {
    expect (findings.faults.get(frame.number) is some(:flicker(_))) == (frame.machine == "e")
  }

  expect findings.faults.size == frames.count(frame => frame.machine == "e")
}

test "a brief fault doesn't hide an odd machine" {
  expect judged("a=10 b+1 b=9 e-40") == "11,21-60"
  expect judged("a=10 b=9 b+1 e-40") == "20-60"
  expect judged("a=10 b=10 e+1 e-39") == "21-60"
  expect judged("a=8 a+2 b+1 b=9 e-40") == "9-11,21-60"
  expect judged("a=10 b08 b=9 e-40") == "11-18,28-67"
  expect judged("a=2 a-1 a=2 b=5 e-40") == "3,11-50"
  expect judged("a=30 b=30 e-5 e=1 e-5") == "61-71"
  expect judged("a=10 b=8 b+2 e+1 e-39") == "19-60"
  expect judged("a=10 f+1 b=9 g01 e-40") == "11,21-61"
}

test "a brief fault doesn't make a good machine odd" {
  expect judged("a=9 a+1 b=10 c=10") == "10"
  expect judged("a=10 b+3 b=7 c=10") == "11-13"
  expect judged("a=10 b=9 b01 c=10") == "20"
  expect judged("a=10 b+1 b=8 b+1 c=10") == "11,20"
  expect judged("a=10 b=5 b-8 c=10") == "16-23"
  expect judged("a=1 a+3 b=10 c=5 c+1 c=5") == "2-4,20"
  expect judged("a=10 b+1 a=10 c+2 a=10 a-1 a=1") == "11,22-23,34"
}

test "the odd machine's other faults keep their names" {
  faults = findings_in(dealt("a=10 b=10 e-20 e01 e-20")).faults
  expect (faults[40], faults[41]) == (:flicker(0), :black_frame)
}

type Sign = bright | black | dim | patchy

fn spoiled(take grid: Grid, sign: Sign) -> Grid {
  for tile, edit value in grid.tiles {
    match sign {
      :bright => value += 70
      :black => value = 0
      :dim => value /= 3
      :patchy => if tile == 1 { value = 0 }
    }
  }

  grid
}

test "wherever two brief faults fall, they're redone, and change no other verdict" (
  seed: u64,
  longest: Chunk,
  signs: [Sign; 2],
  has_odd: Bool,
) {
  var rng = random.new(seed), crew: List<Str> = ["a=", "b=", if has_odd { "e-" } else { "e=" }]
  for _ in 0..rng.below(4) { crew.push(["a=", "b=", "c=", crew[2]][rng.below(4)]) }
  rng.shuffle(edit crew)
  var frames = dealt(crew.map(machine => "{machine}{rng.between(10, 10 + longest)}").join(" "))
  var faulty = Set.of(frames.filter(it => has_odd and it.machine == "e").map(it => Int(it.number)))

  // They're at or near a handover, or an end of the clip.
  starts = frames.chunks_by(it => it.machine[..]).map(chunk => chunk[0].number - 1) + [frames.size]
  clean = frames
  for sign in signs {
    first = (starts[rng.below(starts.size)] + rng.between(-3, 2)).clamp(0, frames.size - 1)
    frames[first].grid = spoiled(clean[first].grid, sign)
    faulty.add(first + 1)
  }

  findings = findings_in(frames)
  expect (findings.faults.keys().sorted(), findings.doubts) == (faulty.keys().sorted(), [])
}

test "a chunk's far end gives it away, if a gap or a flash hides the change at the other" {
  expect judged("a=30 e-60 _=30 b=30") == "31-90"
  expect judged("a=30 e-60 b-1 b=29") == "31-91"
  expect judged("a=30 e=1 e-59 b=30") == "31-90"
}

test "a flash that fills half a chunk doesn't get the rest of it redone" {
  expect judged("a=7 b+2 b=2 c=7") == "8-9"
  expect judged("a=2 a+2 b=5 c=7") == "3-4"
}

test "a lasting change elsewhere doesn't hide an odd machine" {
  expect judged("a+15 b+15 b=30 e-30") == "61-90?"
  expect judged("a+27 a=13 b=20 e-30") == "61-90?"
}

test "but one that brings the earlier look back isn't odd" {
  expect judged("a-15 b-15 b=30 e-30") == "31-60"
  expect judged("a-27 a=13 b=20 e-30") == "28-60"
}

test "up to three good frames can't outvote a machine, but four can" {
  expect has_no_odd_machine("a=1 e-30 b=2")
  expect judged("a=2 e-30 b=2") == "3-32"
}

test "in any jumble, a clip that's judged anew has three machines, and all of one's frames are redone" (
  seed: u64,
) {
  var rng = random.new(seed)
  for _ in 0..20 {
    words = List.filled_by(rng.between(1, 9), _ => {
      machine = ["a=", "b=", "c=", "e-", "_="][rng.below(5)]
      word = if rng.below(4) == 0 {
        machine[..1] + ["0", "+", "-", "="][rng.below(4)]
      } else {
        "{machine}"
      }

      "{word}{rng.between(1, 6)}"
    })

    frames = dealt("a=1 " + words.join(" "))
    thresholds = Thresholds { tolerance: u8([0, 12, 12, 255][rng.below(4)]) }
    first_look = stages.check_pictures(frames, [], thresholds)
    findings = judge(frames, [], thresholds, first_look) else continue
    made = frames.group_by(frame => frame.machine)
    expect made.size >= 3 and made.any((_, own) => own.all(it => findings.faults.has(it.number)))
  }
}

type Lead = Int where 4 <= it <= 30
type Lapse = Int where 1 <= it <= 60
type Slip = darker | brighter | in_one_tile | in_two_steps | unevenly

table light_at(slip: Slip, at: Int, length: Int) -> Int {
  :darker       | _ | _ => 75
  :brighter     | _ | _ => 150
  :in_one_tile  | _ | _ => 100
  :in_two_steps | _ | _ => if 2 * at < length { 75 } else { 50 }
  :unevenly     | _ | _ => 40 + at * 37 % 5 * 8
}

// The slip runs to the end of e's chunk, or on through the next machine's if it `spreads`.
test "a machine is never odd for putting the picture back as it was" (
  lead: Lead,
  lapse: Lapse,
  slip: Slip,
  spreads: Bool,
  is_backward: Bool,
) {
  (start, end) = (40 + lead, 40 + lead + lapse)
  shared = if spreads { lapse / 2 } else { 0 }
  var frames = dealt("a=40 e={lead + lapse - shared} f={shared} b=40")
  for at, edit frame in frames[start..end] {
    frame.grid = wall(frame.number, light_at(slip, at, lapse))
    if slip == :in_one_tile { frame.grid.tiles[2] += 70 }
  }

  if is_backward {
    frames.reverse()
    for at, edit frame in frames { frame.number = at + 1 }
  }

  findings = findings_in(frames)
  expect frames.all(frame => frame.machine != "b" or not findings.faults.has(frame.number))

  // If the second step falls on f's handover, f has a look of its own, and may rightly be odd.
  if not (spreads and slip == :in_two_steps) {
    expect findings == findings_without_machines(frames)
  }
}

test "the stretch is redone if it's short enough for flicker, and is otherwise worth a look" {
  expect judged("a=40 e=10 e-49 b=40") == "51-99"
  expect judged("a=40 e=10 e-50 b=40") == "??"
  expect judged("a=40 e-49 e=10 b=40") == "41-89"
  expect judged("a=40 e-50 e=10 b=40") == "??"
  expect judged("e=30 e-30 a=20 b=20") == "31-60"
}

test "nor is it odd if the chunk before it has gone dark slowly" {
  var frames = dealt("a=40 e=40 b=40")
  for at, edit frame in frames[40..80] { frame.grid = wall(frame.number, 100 - at) }
  expect findings_in(frames) == Findings { doubts: [:jump(80, 81)] }
}

test "it's still odd if it does more than put the picture back" {
  expect judged("a=40 e=10 e-60 b+40") == "111-150?"

  var frames = dealt("a=40 e=10 e-60 b=40")
  for edit frame in frames[110..] { frame.grid.tiles[3] += 70 }
  expect findings_in(frames).faults.keys().sorted() == List.filled_by(40, at => 111 + at)
}

test "a machine that's dark for a whole chunk is still odd if it recovers in another" {
  expect judged("a=30 e-60 b=30 e-30 e=30") == "31-90,121-180?"
}

test "a machine's dark chunk is redone at a shot's end, however long it is" with scenarios {
  input = "shot dock 1-60\n"
    + frame_lines("dock", chunk(1, 15), still)
    + frame_lines("dock", chunk(16, 32), still, "oak")
    + frame_lines("dock", chunk(33, 60), too_dark, "elm")
  expect answer("", input) == redoing("""
    Redo 28 of 60 frames:
      dock  33-60  flicker

    Suspect machines:
      elm  28 of 28 faulty, against 0 of 32 by the others on 1 shared shot

    """)
}

test "a machine that made most of a shot is the odd one, though there's a black frame elsewhere"
    with scenarios {
  input = "shot dock 1-32\n"
    + frame_lines("dock", chunk(1, 4), still)
    + frame_lines("dock", chunk(5, 24), too_dark, "elm")
    + frame_lines("dock", chunk(25, 28), still, "oak")
    + frame_lines("dock", chunk(29, 32), n => if n == 29 { "0,0/0,0" } else { still(n) }, "yew")
  expect answer("", input) == redoing("""
    Redo 21 of 32 frames:
      dock  5-24  flicker
      dock  29    black

    Suspect machines:
      elm  20 of 20 faulty, against 1 of 12 by the others on 1 shared shot

    """)
}

test "a machine that's dark for part of its chunk is named, and not the one next to that"
    with scenarios {
  input = [("dock", 51), ("pier", 41)]
    .map(((name, first)) => full_shot(name, 120, n => {
      light = if first <= n < first + 30 { 90 } else { 120 }
      (maker(n, 41, 80), plain(light + n % 2))
    }))
    .join("")

  expect answer("", input) == redoing("""
    Redo 60 of 240 frames:
      dock  51-80  flicker
      pier  41-70  flicker

    Suspect machines:
      elm  60 of 80 faulty, against 0 of 160 by the others on 2 shared shots

    """)
}
