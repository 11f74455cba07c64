import server/scenarios
import ./faults { Fault }
import ./kit/checks { faults_in, is_one_frame_gap }
import ./kit/damage { with_freeze }
import ./kit/listings { listing_of, plain }
import ./kit/scenes { Drive, Lane, Moves, Percent, Stage, Walk, columns }
import ./kit/shots { grids_of }
import ./kit/sketches { footage_of, frames_of, numbers_of }
import ./kit/tool { answer, redoing }
import ./pictures { Frame }

// The frames that show a repeated picture of this kind, with its first.
fn repeats(sketch: Str, kind: Repeat) -> List<Int> {
  footage = footage_of(sketch)
  indexes = List.filled_by(footage.pictures.size, index => index)
  numbers_of(footage, indexes.filter(index => judge(footage, index) == kind))
}

fn frozen(sketch: Str) -> List<Int> { repeats(sketch, :frozen) }

test "a picture that stops dead is frozen, at either end too" {
  expect frozen("10 20 30 30 30 60 70") == [3, 4, 5]
  expect frozen("10 20 30 30 30 40 50") == [3, 4, 5]
  expect frozen("10 20 20 40") == [2, 3]
  expect frozen("10 10 30 40 50 50") == [1, 2, 5, 6]
  expect frozen("10 20 30 _ 30 60 70") == [3, 5]
  expect frozen("99,9,9,9,9 9,99,9,9,9 9,99,9,9,9 9,9,9,99,9 9,9,9,9,99") == [2, 3]
}

test "something that moves along the picture's edge can freeze too" {
  rows = "99,9,9,9,9,9 9,99,9,9,9,9 9,9,99,9,9,9 9,9,99,9,9,9 9,9,9,9,99,9 9,9,9,9,9,99"
  expect frozen(rows.words().map(row => "9,9,9,9,9,9/9,9,9,9,9,9/{row}").join(" ")) == [3, 4]
}

test "slow motion is frozen if it then catches up" {
  expect frozen("10 11 12 12 12 12 12 17 18") == [3, 4, 5, 6, 7]
  expect frozen("10 10 11 11 11 12 13 13 14") == []
}

test "a still scene isn't frozen, even around a flicker" {
  expect frozen("50 50 50 50") == []
  expect frozen("50 50 90 50 50 90 90 50 50") == []
  expect frozen("50 51 52 53 53 53 99 54 54") == []
}

test "motion may end by easing, by fading to black or by leaving the picture" {
  expect frozen("10 30 42 48 50 50 50 50 52 58 70") == []
  expect frozen("120 80 40 0 0 0") == []
  expect frozen("9,99,9,9,9 9,9,99,9,9 9,9,9,99,9 9,9,9,9,99 9,9,9,9,9 9,9,9,9,9") == []
}

test "a quick move may ease to a stop, or out of one" {
  expect frozen("10 73 118 145 154 154 154 154") == []
  expect frozen("154 154 154 154 145 118 73 10") == []
}

test "two equal frames are a turn if the picture slows into them, and goes back" {
  expect frozen("10 40 60 70 70 60 40 10") == []
  expect frozen("10 40 60 70 70 56 30 10") == []
  expect frozen("10 40 60 70 _ 70 60 40 10") == []
}

test "a repeat is no turn at full speed, for three frames, or if the picture goes on or jumps" {
  expect frozen("10 30 50 70 70 50 30 10") == [4, 5]
  expect frozen("10 40 60 70 70 70 60 40 10") == [4, 5, 6]
  expect frozen("10 40 60 70 70 80 100 130") == [4, 5]
  expect frozen("0 40 60 70 70 40 20 0") == [4, 5]
}

test "a clip may begin or end on a turn's two equal frames, but not on a freeze that catches up" {
  expect frozen("10,200 10,200 20,190 40,170 70,140 110,100") == []
  expect frozen("110,100 70,140 40,170 20,190 10,200 10,200") == []
  expect frozen("10,200 10,200 30,180 55,155 90,120 135,75") == [1, 2]
}

test "a long rest after a fade is only doubtful, unless the fade was to go on" {
  expect repeats("10 20 30 40 40 40 40 40 40", :doubtful) == [4, 5, 6, 7, 8, 9]
  expect frozen("10 20 30 40 40 40 40 40") == [4, 5, 6, 7, 8]
  expect frozen("10 20 30 30 30 30 30 30 90 100") == [3, 4, 5, 6, 7, 8]
  expect frozen("10,90 20,80 30,70" + " 40,60".repeat(6)) == [4, 5, 6, 7, 8, 9]
}

type Freeze = Int where 1 <= it <= 8  // A longer one could hide a fast car's whole visit.

fn has_whole_car(frame: Frame, drive: Drive) -> Bool {
  row = frame.grid.tiles[columns..2 * columns]
  row.max() == u8(drive.stage.paint)
    and [row[0], row[columns - 1]].all(value => value < drive.stage.paint)
}

fn is_all_black(frame: Frame) -> Bool { frame.grid.tiles.all(value => value <= 4) }

// If a freeze runs on from a rest, there's no telling which of the repeats are good. One that keeps
// the picture black until the whole car is in view can't be told from black frames.
test "wherever a car freezes, on any ground, only repeats of that picture are redone" (
  drive: Drive,
  is_gray: Bool,
  start: Percent,
  length: Freeze,
) {
  clean = drive.frames(ground: if is_gray { 30 } else { 0 })
  first = 1 + start % (clean.size - length)
  frames = with_freeze(clean, first, length)
  hides_entrance = length > 1
    and is_all_black(frames[first])
    and clean[..min(first + length + 2, clean.size)].any(frame => has_whole_car(frame, drive))
  for number, fault in faults_in(frames) {
    if hides_entrance and fault == :black_frame and is_all_black(frames[number]) { continue }
    expect fault is :frozen(_) and frames[number].grid == frames[first].grid
  }
}

// A leg that turns back next to the freeze can still pass for flicker. trials.tests counts how
// often.
test "a frozen frame of a walk is redone, with at most three others close to it as flicker" (
  walk: Walk,
  start: Percent,
) {
  clean = walk.frames()
  first = 1 + start % (clean.size - 1)
  frames = with_freeze(clean, first, 1)
  faults = faults_in(frames)
  expect faults.has(first)
  for number, fault in faults {
    expect number == first or fault is :flicker(_) or is_one_frame_gap(frames, number, fault)
  }

  anyway = faults_in(clean)
  others = faults.keys()
    .filter(number => number != first and not anyway.has(number) and faults[number] is :flicker(_))
  expect others.size <= 3 and others.all(number => (number - first).abs() <= 4)
}

// A search of 575,000 frozen walks found none worse than this.
test "a freeze at the start of a walk, as a leg turns back, costs no more than three good frames" {
  stage = Stage { paint: 98, is_mirrored: false }
  walk = Walk { stage, speed: 0, stride: 82, phase: 39, leg: 0 }
  expect faults_in(with_freeze(walk.frames(), 1, 1)).keys() == [1, 2, 3, 4]
}

test "whichever frame of the crew's walks is frozen, it's redone alone" {
  var grids = shots.grids_of(each(shots.walk, shots.mid_stride))
  if each(false, true) { grids.reverse() }
  clean = frames_of(grids.join(" "))
  for index in 1..clean.size {
    expect faults_in(with_freeze(clean, index, 1))
      == Map.of_pairs([(index + 1, Fault.frozen(index))])
  }
}

test "the rests between moves that ease in and out are no fault" (moves: Moves) {
  expect faults_in(moves.frames()) == Map()
}

type Hitch = Int where 1 <= it <= 7

test "a freeze is redone alone, in whichever row something moves" (
  drive: Drive,
  lane: Lane,
  is_gray: Bool,
  start: Percent,
  length: Hitch,
) {
  clean = drive.in_lane(lane, ground: if is_gray { 30 } else { 0 })
  first = 2 + start % (clean.size - 2 - length)
  expect faults_in(with_freeze(clean, first, length))
    == Map.of_pairs(List.filled_by(length, at => (first + at, Fault.frozen(first - 1))))
}

test "the still scene between an exit and an entrance is no fault" (
  leaving: Drive,
  entering: Drive,
  is_gray: Bool,
) {
  ground = if is_gray { 30 } else { 0 }
  var frames = leaving.frames(ground) + entering.frames(ground)[each(0, 3)..]
  for number, edit frame in frames { frame.number = number }
  expect faults_in(frames) == Map()
}

test "the frozen frames of a car's entrance are redone alone" with scenarios {
  once = grids_of(shots.entrance)
  var thrice = copy once
  for index in 11..13 { thrice[index] = once[10] }
  expect answer("", listing_of(once)) == redoing("Redo 1 of 24 frames:\n  a  11  frozen\n")
  expect answer("", listing_of(thrice)) == redoing("Redo 3 of 24 frames:\n  a  11-13  frozen\n")
}

test "a clip of one picture is worth a look, or is redone if it's black, unless it's held"
    with scenarios {
  (card, void) = (List.filled(8, plain(90)), List.filled(5, plain(0)))
  input = listing_of(card, "card")
    + listing_of(card, "logo")
    + "hold logo 1-8\n"
    + listing_of(void, "void")
    + listing_of(void, "slug")
    + "hold slug 1-5\n"
  expect answer("", input) == redoing("""
    Redo 5 of 26 frames:
      void  1-5  black

    Worth a look:
      card  one picture from frame 1 to 8: is it a hold?

    """)
}
