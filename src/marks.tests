// Draws shots with faults of every kind, and marks them at random.
import random
import ./grids { Grid }
import ./listing { Period, Ruling, Shot }
import ./review { Review }
import ./spans { Span }

const length = 24

// There are few times, so that they often tie.
fn draw_time(edit rng: random.Rng) -> Moment { Moment.from_seconds(rng.below(4)) }

fn draw_grid(light: Int, edit rng: random.Rng) -> Grid {
  glare = [0, 0, 0, 0, 0, 0, 70, -255][rng.below(8)]
  Grid { width: 2, tiles: List.filled_by(4, _ => u8(max(light + glare + rng.below(2), 0))) }
}

// The first of four machines is too dark.
fn draw_shot(edit rng: random.Rng) -> Shot {
  var shot = Shot { name: "a", span: Span { first: 0, last: length - 1 } }, machine = 0
  for number in 0..length {
    if number % 4 == 0 { machine = rng.below(4) }
    for _ in 0..[1, 1, 1, 1, 1, 1, 0, 2][rng.below(8)] {
      shot.renders.push(Render {
        number,
        machine: "m{machine}",
        version: if rng.below(10) == 0 { 1 } else { 2 },
        finished: draw_time(edit rng),
        grid: draw_grid(if machine == 0 { 90 } else { 120 }, edit rng),
      })
    }
  }

  for _ in 0..rng.below(6) {
    first = rng.below(length)
    shot.marks.push(Mark {
      ruling: Ruling.all[rng.below(2)],
      span: Span { first, last: rng.between(first, length - 1) },
      time: draw_time(edit rng),
    })
  }

  shot
}

fn draw_distrust(edit rng: random.Rng) -> Distrust {
  var distrust = Map<Text, List<Period>>()
  for _ in 0..rng.below(4) {
    (one, other) = (draw_time(edit rng), draw_time(edit rng))
    period = Period { start: min(one, other), end: max(one, other) }
    distrust.get_or_insert("m{rng.below(5)}", []).push(period)
  }

  distrust
}

fn faults_of(review: Review) -> List<Fault?> { review.verdicts.map(verdict => verdict.fault) }

// The crew's words in the order that they were spoken, with rejections last in a tie.
fn model_mark(render: Render, marks: [Mark]) -> Mark? {
  var last: Mark? = none
  for time in render.finished.seconds()..4 {
    for ruling in [Ruling.approve, Ruling.reject] {
      for mark in marks {
        if (mark.time.seconds(), mark.ruling) == (time, ruling) and mark.span.has(render.number) {
          last = mark
        }
      }
    }
  }

  last
}

fn model_objection(render: Render, marks: [Mark], distrust: Distrust) -> Fault? {
  if model_mark(render, marks) is some(mark) {
    return if mark.ruling == :reject { :rejected(mark.time) } else { none }
  }

  for machine, periods in distrust {
    for period in periods {
      for time in period.start.seconds()..=period.end.seconds() {
        if render.machine == machine and render.finished.seconds() == time { return :distrusted }
      }
    }
  }

  none
}

// The model's reviews have no marks and no distrust. It makes the rejected and distrusted renders
// stale, and passes the approved ones last.
fn model_faults(shot: Shot, distrust: Distrust) -> List<Fault?> {
  unmarked = review.review(Shot { ..shot, marks: [] }).verdicts
  var plain = Shot { ..shot, marks: [], version: unmarked.map(it => it.render.version).max() }
  for edit render in plain.renders {
    if model_objection(render, shot.marks, distrust) is not none { render.version = 0 }
  }

  var faults = faults_of(review.review(plain))
  for at, verdict in unmarked {
    objected = model_objection(verdict.render, shot.marks, distrust)
    if verdict.fault is some(:clash | :leftover | :stale(_)) {
      faults[at] = verdict.fault
    } else if objected is not none or model_mark(verdict.render, shot.marks) is not none {
      faults[at] = objected
    }
  }

  faults
}

test "the verdicts match a plain model, in whatever order the lines come" (seed: u64) {
  var rng = random.new(seed), shot = draw_shot(edit rng), distrust = draw_distrust(edit rng)
  found = review.review(shot, distrust: distrust)
  expect faults_of(found) == model_faults(shot, distrust)
  rng.shuffle(edit shot.marks)
  for _, edit periods in distrust { rng.shuffle(edit periods) }
  expect review.review(shot, distrust: distrust) == found
}

test "what a rejected or distrusted frame shows changes no verdict" (seed: u64, shade: u8) {
  var rng = random.new(seed), shot = draw_shot(edit rng)
  distrust = draw_distrust(edit rng)
  before = review.review(shot, distrust: distrust)
  for edit render in shot.renders {
    if before.verdicts.any(
      it => it.render == render and it.fault is some(:rejected(_) | :distrusted)
    ) {
      render.grid.tiles = List.filled(4, shade)
    }
  }

  after = review.review(shot, distrust: distrust)
  expect (faults_of(after), after.doubts) == (faults_of(before), before.doubts)
}

test "a shot with a step is judged as if its skipped frames were missing" (seed: u64) {
  var rng = random.new(seed)
  (shot, distrust, step) = (draw_shot(edit rng), draw_distrust(edit rng), rng.between(2, 5))
  var thinned = Shot { ..shot, renders: [] }
  for number in 0..length by step {
    thinned.renders.extend(shot.renders.filter(render => render.number == number))
  }

  found = review.review(Shot { ..shot, step }, distrust: distrust)
  expected = review.review(thinned, distrust: distrust)
  expect (found.verdicts, found.doubts) == (expected.verdicts, expected.doubts)
}
