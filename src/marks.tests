// Draws shots with faults of every kind, and marks them at random.
import random
import ./faults { Fault }
import ./grids { Grid }
import ./listing { Ruling, Shot }
import ./review { Review }
import ./spans { Span }

const length = 24

// There are few times, so that they often tie.
fn draw_time(edit rng: random.Rng) -> Moment { Moment.from_seconds(rng.below(4)) }

fn draw_grid(light: Int, edit rng: random.Rng) -> Grid {
  glare = [0, 0, 0, 0, 0, 0, 70, -255][rng.below(8)]
  Grid { width: 2, tiles: List.filled_by(4, _ => u8(max(light + glare + rng.below(2), 0))) }
}

// The first of four machines is too dark.
fn draw_shot(edit rng: random.Rng) -> Shot {
  var shot = Shot { name: "a", span: Span { first: 0, last: length - 1 } }, machine = 0
  for number in 0..length {
    if number % 4 == 0 { machine = rng.below(4) }
    for _ in 0..[1, 1, 1, 1, 1, 1, 0, 2][rng.below(8)] {
      shot.renders.push(Render {
        number,
        machine: "m{machine}",
        version: if rng.below(10) == 0 { 1 } else { 2 },
        finished: draw_time(edit rng),
        grid: draw_grid(if machine == 0 { 90 } else { 120 }, edit rng),
      })
    }
  }

  for _ in 0..rng.below(6) {
    first = rng.below(length)
    shot.marks.push(Mark {
      ruling: Ruling.all[rng.below(2)],
      span: Span { first, last: rng.between(first, length - 1) },
      time: draw_time(edit rng),
    })
  }

  shot
}

fn faults_of(review: Review) -> List<Fault?> { review.verdicts.map(verdict => verdict.fault) }

// The crew's words in the order that they were spoken, with rejections last in a tie.
fn model_mark(render: Render, marks: [Mark]) -> Mark? {
  var last: Mark? = none
  for time in render.finished.seconds()..4 {
    for ruling in [Ruling.approve, Ruling.reject] {
      for mark in marks {
        if (mark.time.seconds(), mark.ruling) == (time, ruling) and mark.span.has(render.number) {
          last = mark
        }
      }
    }
  }

  last
}

// The model has no marks. It makes the rejected renders stale, and passes the approved ones last.
fn model_faults(shot: Shot) -> List<Fault?> {
  unmarked = review.review(Shot { ..shot, marks: [] }).verdicts
  var plain = Shot { ..shot, marks: [], version: unmarked.map(it => it.render.version).max() }
  for edit render in plain.renders {
    if model_mark(render, shot.marks)?.ruling == :reject { render.version = 0 }
  }

  var faults = faults_of(review.review(plain))
  for at, verdict in unmarked {
    if verdict.fault is some(:clash | :leftover | :stale(_)) {
      faults[at] = verdict.fault
    } else if model_mark(verdict.render, shot.marks) is some(mark) {
      faults[at] = if mark.ruling == :reject { :rejected(mark.time) } else { none }
    }
  }

  faults
}

test "the verdicts match a plain model, in whatever order the marks come" (seed: u64) {
  var rng = random.new(seed), shot = draw_shot(edit rng)
  found = review.review(shot)
  expect faults_of(found) == model_faults(shot)
  rng.shuffle(edit shot.marks)
  expect review.review(shot) == found
}

test "what a rejected frame shows changes no verdict" (seed: u64, shade: u8) {
  var rng = random.new(seed), shot = draw_shot(edit rng)
  before = review.review(shot)
  for edit render in shot.renders {
    if before.verdicts.any(it => it.render == render and it.fault is some(:rejected(_))) {
      render.grid.tiles = List.filled(4, shade)
    }
  }

  after = review.review(shot)
  expect (faults_of(after), after.doubts) == (faults_of(before), before.doubts)
}
