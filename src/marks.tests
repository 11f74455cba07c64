// Draws shots with faults of every kind, and marks them at random.
import random
import server/scenarios
import ./grids { Grid }
import ./kit/listings { chunk, frame_lines, still, too_dark }
import ./kit/tool { answer, passing_with, redoing }
import ./listing { Period, Ruling, Shot }
import ./review { Review }
import ./spans { Span }

const length = 24

// There are few times, so that they often tie.
fn draw_time(edit rng: random.Rng) -> Moment { Moment.from_seconds(rng.below(4)) }

fn draw_grid(light: Int, edit rng: random.Rng) -> Grid {
  glare = [0, 0, 0, 0, 0, 0, 70, -255][rng.below(8)]
  Grid { width: 2, tiles: List.filled_by(4, _ => u8(max(light + glare + rng.below(2), 0))) }
}

// The first of four machines is too dark.
fn draw_shot(edit rng: random.Rng) -> Shot {
  var shot = Shot { name: "a", span: Span { first: 0, last: length - 1 } }, machine = 0
  for number in 0..length {
    if number % 4 == 0 { machine = rng.below(4) }
    for _ in 0..[1, 1, 1, 1, 1, 1, 0, 2][rng.below(8)] {
      shot.renders.push(Render {
        number,
        machine: "m{machine}",
        version: if rng.below(10) == 0 { 1 } else { 2 },
        finished: draw_time(edit rng),
        grid: draw_grid(if machine == 0 { 90 } else { 120 }, edit rng),
      })
    }
  }

  for _ in 0..rng.below(6) {
    first = rng.below(length)
    shot.marks.push(Mark {
      ruling: Ruling.all[rng.below(2)],
      span: Span { first, last: rng.between(first, length - 1) },
      time: draw_time(edit rng),
    })
  }

  shot
}

fn draw_distrust(edit rng: random.Rng) -> Distrust {
  var distrust = Map<Text, List<Period>>()
  for _ in 0..rng.below(4) {
    (one, other) = (draw_time(edit rng), draw_time(edit rng))
    period = Period { start: min(one, other), end: max(one, other) }
    distrust.get_or_insert("m{rng.below(5)}", []).push(period)
  }

  distrust
}

fn faults_of(review: Review) -> List<Fault?> { review.verdicts.map(verdict => verdict.fault) }

// The crew's words in the order that they were spoken, with rejections last in a tie.
fn model_mark(render: Render, marks: [Mark]) -> Mark? {
  var last: Mark? = none
  for time in render.finished.seconds()..4 {
    for ruling in [Ruling.approve, Ruling.reject] {
      for mark in marks {
        if (mark.time.seconds(), mark.ruling) == (time, ruling) and mark.span.has(render.number) {
          last = mark
        }
      }
    }
  }

  last
}

fn model_objection(render: Render, marks: [Mark], distrust: Distrust) -> Fault? {
  if model_mark(render, marks) is some(mark) {
    return if mark.ruling == :reject { :rejected(mark.time) } else { none }
  }

  for machine, periods in distrust {
    for period in periods {
      for time in period.start.seconds()..=period.end.seconds() {
        if render.machine == machine and render.finished.seconds() == time { return :distrusted }
      }
    }
  }

  none
}

// The model's reviews have no marks and no distrust. It makes the rejected and distrusted renders
// stale, and passes the approved ones last.
fn model_faults(shot: Shot, distrust: Distrust) -> List<Fault?> {
  unmarked = review.review(Shot { ..shot, marks: [] }).verdicts
  var plain = Shot { ..shot, marks: [], version: unmarked.map(it => it.render.version).max() }
  for edit render in plain.renders {
    if model_objection(render, shot.marks, distrust) is not none { render.version = 0 }
  }

  var faults = faults_of(review.review(plain))
  for at, verdict in unmarked {
    objected = model_objection(verdict.render, shot.marks, distrust)
    if verdict.fault is some(:clash | :leftover | :stale(_)) {
      faults[at] = verdict.fault
    } else if objected is not none or model_mark(verdict.render, shot.marks) is not none {
      faults[at] = objected
    }
  }

  faults
}

test "the verdicts match a plain model, in whatever order the lines come" (seed: u64) {
  var rng = random.new(seed), shot = draw_shot(edit rng), distrust = draw_distrust(edit rng)
  found = review.review(shot, distrust: distrust)
  expect faults_of(found) == model_faults(shot, distrust)
  rng.shuffle(edit shot.marks)
  for _, edit periods in distrust { rng.shuffle(edit periods) }
  expect review.review(shot, distrust: distrust) == found
}

test "what a rejected or distrusted frame shows changes no verdict" (seed: u64, shade: u8) {
  var rng = random.new(seed), shot = draw_shot(edit rng)
  distrust = draw_distrust(edit rng)
  before = review.review(shot, distrust: distrust)
  for edit render in shot.renders {
    if before.verdicts.any(
      it => it.render == render and it.fault is some(:rejected(_) | :distrusted)
    ) {
      render.grid.tiles = List.filled(4, shade)
    }
  }

  after = review.review(shot, distrust: distrust)
  expect (faults_of(after), after.doubts) == (faults_of(before), before.doubts)
}

test "a shot with a step is judged as if its skipped frames were missing" (seed: u64) {
  var rng = random.new(seed)
  (shot, distrust, step) = (draw_shot(edit rng), draw_distrust(edit rng), rng.between(2, 5))
  var thinned = Shot { ..shot, renders: [] }
  for number in 0..length by step {
    thinned.renders.extend(shot.renders.filter(render => render.number == number))
  }

  found = review.review(Shot { ..shot, step }, distrust: distrust)
  expected = review.review(thinned, distrust: distrust)
  expect (found.verdicts, found.doubts) == (expected.verdicts, expected.doubts)
}

test "an approval passes lightning, but no missing or stale frame, and no later render"
    with scenarios {
  lines = """
    shot storm 1-14 version 7
    approve storm 4 2027-01-08T09:00:00Z
    approve storm 7-12 2027-01-08T09:00:00Z
    frame storm 11 ash 7 2027-01-08T09:01:00Z 0,0/0,0

    """
  input = lines
    + frame_lines("storm", chunk(1, 6), n => if n == 4 { "190,231/170,150" } else { still(n) })
    + frame_lines("storm", [8], still, version: 6)
    + frame_lines("storm", chunk(9, 14), still)
  expect answer("", input) == redoing("""
    Redo 3 of 14 frames:
      storm  7-8  1 missing, 1 stale
      storm  11   black

    """)
}

test "rejected frames are nobody's neighbor, and count against their machine" with scenarios {
  input = "shot dock 1-12\nreject dock 1-8 2027-01-08T10:00:00+01:00\n"
    + frame_lines("dock", chunk(1, 8), too_dark, "elm")
    + frame_lines("dock", chunk(9, 12), still)
    + "frame dock 8 ash 7 2027-01-08T10:00:00Z 120,162/100,80\n"
  expect answer("--explain", input) == redoing("""
    Redo 7 of 12 frames:
      dock  1-7  rejected

    Faulty frames:
      dock  1  elm  2027-01-08T01:01:00Z  rejected at 2027-01-08T09:00:00Z
      dock  2  elm  2027-01-08T01:02:00Z  rejected at 2027-01-08T09:00:00Z
      dock  3  elm  2027-01-08T01:03:00Z  rejected at 2027-01-08T09:00:00Z
      dock  4  elm  2027-01-08T01:04:00Z  rejected at 2027-01-08T09:00:00Z
      dock  5  elm  2027-01-08T01:05:00Z  rejected at 2027-01-08T09:00:00Z
      dock  6  elm  2027-01-08T01:06:00Z  rejected at 2027-01-08T09:00:00Z
      dock  7  elm  2027-01-08T01:07:00Z  rejected at 2027-01-08T09:00:00Z

    Suspect machines:
      elm  7 of 7 faulty, against 0 of 5 by the others on 1 shared shot
             dock: 7 of 7 faulty, against 0 of 5 by the others

    """)
}

test "the latest mark decides, and a rejection wins a tie" with scenarios {
  lines = """
    shot dock 1-12
    approve dock 3-4 2027-01-08T09:10:00Z
    reject dock 2-5 2027-01-08T09:00:00Z
    reject dock 4 2027-01-08T09:20:00Z
    reject dock 7 2027-01-08T09:00:00Z
    approve dock 7 2027-01-08T09:00:00Z
    reject dock 10-12 2027-01-08T01:11:00Z

    """
  expect answer("--ranges", lines + frame_lines("dock", chunk(1, 12), still))
    == redoing("dock 2,4-5,7,10-11\n")
}

test "a lasting change is no longer worth a look once both its frames are approved" with scenarios {
  var input = "shot dock 1-12\ncut dock 7\n"
    + frame_lines("dock", chunk(1, 3), still)
    + frame_lines("dock", chunk(4, 6), still, "oak")
    + frame_lines("dock", chunk(7, 12), too_dark, "elm")
  for shot in ["lamp", "dawn"] {
    input.add("shot {shot} 1-54\n")
    input.add(
      frame_lines(shot, chunk(1, 27), too_dark) + frame_lines(shot, chunk(28, 54), still, "oak")
    )
  }

  input.add("approve dawn 27-28 2027-01-08T09:00:00Z\n")
  input.add(
    each(
      "",
      "approve lamp 1-27 2027-01-08T09:00:00Z",
      "approve lamp 28-54 2027-01-08T09:00:00Z",
      "approve lamp 27-28 2027-01-08T01:27:00Z",
    )
  )
  expect answer("", input) == passing_with("""
    Checked 120 frames. Nothing to redo.

    Worth a look:
      lamp  a lasting change between frames 27 and 28: is it a cut?

    """)
}

test "nor is a still picture, once each frame that shows it is approved" with scenarios {
  input = """
    shot a 1-8
    approve a 1-2 2027-01-08T09:00:00Z
    reject a 5 2027-01-08T09:00:00Z
    approve a 8 2027-01-08T09:00:00Z

    """
    + frame_lines("a", chunk(1, 5), n => if n == 3 { "0" } else { "90" })
    + frame_lines("a", chunk(7, 8), _ => "90")
  redo = "Redo 3 of 8 frames:\n  a  3    black\n  a  5-6  1 missing, 1 rejected\n"
  doubt = "\nWorth a look:\n  a  one picture from frame 1 to 8: is it a hold?\n"
  (has_4, has_7) = (each(false, true), each(false, true))
  marks = [(4, has_4), (7, has_7)].map(((number, has)) => if has {
    "approve a {number} 2027-01-08T09:00:00Z\n"
  } else {
    ""
  })

  expect answer("", input + marks.join(""))
    == redoing(if has_4 and has_7 { redo } else { redo + doubt })
}

test "distrust covers a machine's hours in every shot, unless a frame is marked or stale"
    with scenarios {
  lines = """
    distrust elm 2027-01-08T01:03:00Z 2027-01-08T01:07:00Z
    distrust fir 2027-01-08T00:00:00Z 2027-01-08T10:00:00Z
    shot dock 1-14 version 7
    approve dock 5 2027-01-08T09:00:00Z
    shot pier 1-6 version 7

    """
  input = lines
    + frame_lines("dock", chunk(1, 8), still, "elm")
    + frame_lines("dock", chunk(9, 14), still)
    + frame_lines("pier", chunk(1, 3), still)
    + frame_lines("pier", [4], still, "elm", version: 6)
    + frame_lines("pier", [5], still, "elm")
    + frame_lines("pier", [6], still)
  expect answer("--explain", input) == redoing("""
    Redo 6 of 20 frames:
      dock  3-4  distrusted
      dock  6-7  distrusted
      pier  4-5  1 stale, 1 distrusted

    Faulty frames:
      dock  3  elm  2027-01-08T01:03:00Z  made by a distrusted machine
      dock  4  elm  2027-01-08T01:04:00Z  made by a distrusted machine
      dock  6  elm  2027-01-08T01:06:00Z  made by a distrusted machine
      dock  7  elm  2027-01-08T01:07:00Z  made by a distrusted machine
      pier  4  elm  2027-01-08T01:04:00Z  made from version 6, not 7
      pier  5  elm  2027-01-08T01:05:00Z  made by a distrusted machine

    """)
}
