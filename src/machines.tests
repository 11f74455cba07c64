import random
import server/scenarios
import ./grids { Grid }
import ./kit/listings { chunk, frame_lines, full_shot, plain }
import ./kit/tool { answer, redoing }
import ./listing { Render }
import ./spans { Span }

// Each letter is a frame by the machine of that name, and a capital is a faulty one.
fn shot_of(letters: Str, fault: Fault = :black_frame) -> Review {
  var verdicts = List<Verdict>()
  for number, letter in letters.bytes {
    render = Render {
      number,
      machine: "{Char(letter.lower_ascii())}",
      version: 1,
      finished: Moment.epoch(),
      grid: Grid { width: 1, tiles: [100] },
    }

    verdicts.push(Verdict { render, fault: if letter is 'A'..='Z' { fault } else { none } })
  }

  Review { name: letters, span: Span { first: 0, last: letters.size }, verdicts }
}

fn suspects_in(night: Str, fault: Fault = :black_frame) -> Text {
  shots = night.words().map(letters => shot_of(letters, fault))
  find_suspects(shots).map(suspect => suspect.machine).join(" ")
}

test "faults that follow a machine make it a suspect, over several shots too" {
  expect suspects_in("abCabCabC") == "c"
  expect suspects_in("abcD abcD abcD abcD") == "d"
  expect suspects_in("CBa".repeat(8)) == "b c"
}

test "a machine isn't suspected for a shot that it had to itself" {
  expect suspects_in("AAAAAAAAAAAA bcbcbcbcbcbcbcbc") == ""
  expect suspects_in("AAAAAAAAAAAA abcabcabcabc") == ""
  expect suspects_in("a".repeat(500) + " AbcAbcAbcAbc") == "a"
}

test "a machine isn't suspected for drawing most of a bad shot" {
  expect suspects_in("AAAAAAAAAaBBB abbbbbbbbbbbbbbbbbbbbbbbbbbbbbb") == ""
}

test "a few faults, a small excess or plain bad luck aren't enough" {
  expect suspects_in("AA" + "bc".repeat(50)) == ""
  expect suspects_in("AAAaBBbb".repeat(100)) == ""
  expect suspects_in("AAAaaaaaaabbbbbbbbbB") == ""
}

test "an old scene counts against a machine, but a leftover, a clash or distrust doesn't" {
  expect suspects_in("abC".repeat(6), :stale(2)) == "c"
  expect suspects_in("abC".repeat(6), each(Fault.leftover, Fault.clash, Fault.distrusted)) == ""
}

type Letter = a | b | c | faulty_a | faulty_b

fn letters_of(letters: [Letter]) -> Text {
  letters.map(letter => "{Char("abcAB"[Int(letter)])}").join("")
}

test "a shot that one machine had to itself changes no suspicion" (
  shared: List<Letter>,
  alone: List<Bool>,
) {
  night = letters_of(shared).repeat(3)
  solo = alone.map(is_faulty => if is_faulty { "A" } else { "a" }).join("")
  expect suspects_in("{night} {solo}") == suspects_in(night)
}

// A night for the plain model. Each shot says what each machine made of it, by the machine's place
// in `names`. Leftovers, clashes and distrusted frames are `uncounted`.
const names = ["oak", "elm", "ash", "yew"]
data Work { good: Size, faulty: Size, uncounted: Size }
type Night = List<List<Work>>

const counted: List<Fault> = [
  :stale(2),
  :rejected(Moment.epoch()),
  :black_frame,
  :black_tile(0),
  :frozen(0),
  :flicker(0),
]

const uncounted: List<Fault> = [:leftover, :clash, :distrusted]

// Each machine has a rate of faults of its own, and the shots are dealt out unevenly.
fn draw_night(edit rng: random.Rng) -> Night {
  usual = [0, 0, 10, 30, 50][rng.below(5)]
  rates = List.filled_by(rng.between(2, names.size), _ => if rng.below(2) == 0 {
    usual
  } else {
    rng.between(usual, 120)
  })

  List.filled_by(rng.between(1, 3), _ => rates.map(rate => {
    most = 36 / rates.size
    frames = [0, rng.between(1, 4), rng.between(1, most), most][rng.below(4)]
    faulty = List.filled_by(frames, _ => rng.below(100)).count(roll => roll < rate)
    Work { good: frames - faulty, faulty, uncounted: rng.below(3) }
  }))
}

fn reviews_of(night: Night, edit rng: random.Rng) -> List<Review> {
  List.filled_by(night.size, shot => {
    var frames = List<(Int, Fault?)>()
    for machine, work in night[shot] {
      frames.grow_by(work.good, (machine, none))
      frames.grow_by(work.faulty, (machine, counted[rng.below(counted.size)]))
      frames.grow_by(work.uncounted, (machine, uncounted[rng.below(uncounted.size)]))
    }

    rng.shuffle(edit frames)
    var review = Review { ..shot_of("a".repeat(frames.size)), name: "s{shot}" }
    for at, (machine, fault) in frames {
      review.verdicts[at].render.machine = names[machine]
      review.verdicts[at].fault = fault
    }

    review
  })
}

fn model_comparisons(night: Night, machine: Int) -> List<Comparison> {
  var comparisons = List<Comparison>()
  for shot, works in night {
    own = Tally {
      frames: works[machine].good + works[machine].faulty,
      faults: works[machine].faulty,
    }

    others = Tally {
      frames: works.sum(work => work.good + work.faulty) - own.frames,
      faults: works.sum(work => work.faulty) - own.faults,
    }

    if own.frames > 0 and others.frames > 0 {
      comparisons.push(Comparison { shot: "s{shot}", own, others })
    }
  }

  comparisons
}

fn choose(count: Int, chosen: Int) -> i128 {
  var ways: i128 = 1
  for step in 0..chosen { ways = ways * max(count - step, 0) / (step + 1) }
  ways
}

// The ways to deal the machine as many frames of each shot as it had, with at least this many
// faults.
fn hands(shots: [Comparison], faults: Int) -> i128 {
  shot = shots.first() else return if faults <= 0 { 1 } else { 0 }
  faulty = shot.own.faults + shot.others.faults
  good = shot.own.frames + shot.others.frames - faulty
  var ways: i128 = 0
  for count in 0..=min(faulty, shot.own.frames) {
    ways += choose(faulty, count) * choose(good, shot.own.frames - count)
      * hands(shots[1..], faults - count)
  }

  ways
}

type Hurdle = floor | ratio | odds

// What keeps a machine from being a suspect, in exact arithmetic.
fn hurdles(night: Night, machine: Int) -> List<Hurdle> {
  shots = model_comparisons(night, machine)
  faults = shots.sum(shot => shot.own.faults)
  thousandths = shots.sum(shot => 1000 * shot.others.faults * shot.own.frames / shot.others.frames)
  farm = List
    .filled_by(night[0].size, other => model_comparisons(night, other))
    .count(shared => not shared.is_empty())
  Hurdle.all.filter(hurdle => match hurdle {
    :floor => faults < 3
    :ratio => 1000 * faults < 2 * thousandths
    :odds => 10 * hands(shots, faults) * farm > hands(shots, 0)
  })
}

fn model_suspects(night: Night) -> List<Suspect> {
  List
    .filled_by(night[0].size, machine => machine)
    .filter(machine => hurdles(night, machine).is_empty())
    .map(machine => Suspect {
      machine: names[machine],
      comparisons: model_comparisons(night, machine),
    })
    .sorted_by(suspect => suspect.machine[..])
}

test "the suspects and their comparisons match a plain model" (seed: u64) {
  var rng = random.new(seed)
  for _ in 0..10 {
    night = draw_night(edit rng)
    expect find_suspects(reviews_of(night, edit rng)) == model_suspects(night)
  }
}

test "the model's nights have suspects, and machines that each hurdle alone has cleared" {
  var rng = random.new(1), seen = Map<List<Hurdle>, Int>()
  for _ in 0..1000 {
    night = draw_night(edit rng)
    expect find_suspects(reviews_of(night, edit rng)) == model_suspects(night)
    for machine in 0..night[0].size { seen.increment(hurdles(night, machine)) }
  }

  expect seen[[]] >= 100
  for hurdle in Hurdle.all { expect seen[[hurdle]] >= 5 }
}

test "a machine is a suspect right at each limit, and not just short of it" {
  expect suspects_in("AAA" + "b".repeat(50)) == "a"
  expect suspects_in("AA" + "b".repeat(50)) == ""
  expect suspects_in("AAaaBbbb".repeat(50)) == "a"
  expect suspects_in("AAaaBbbb".repeat(50) + "a") == ""

  // One deal in twenty gives a machine all three faults, and there are two machines.
  expect suspects_in("AAAbbb") == "a"
  expect suspects_in("AAAbbc") == ""
  expect suspects_in("AAAbbb cccc") == "a"
  expect suspects_in("A".repeat(12) + "BBbb") == "a"  // These odds are one in twenty too.
}

test "if faults fall at random, at most one night in ten has a suspect" {
  var rng = random.new(1), alarms = 0
  (machines, rate) = (each(2, 5, 20), each(5, 30))
  for _ in 0..200 {
    shots = List.filled_by(2, _ => {
      letters = List.filled_by(60, _ => {
        first = if rng.below(100) < rate { 'A' } else { 'a' }
        "{Char(u8(Int(first) + rng.below(machines)))}"
      })

      shot_of(letters.join(""))
    })

    if not find_suspects(shots).is_empty() { alarms += 1 }
  }

  expect alarms <= 20
}

test "every small shot that two machines share matches the model" {
  var rng = random.new(1)
  frames = each(2..=24)
  for own in 1..frames {
    for faulty in 3..=own {
      for others in 0..=min(frames - own, 4) {
        night: Night = [
          [
            Work { good: own - faulty, faulty, uncounted: 0 },
            Work { good: frames - own - others, faulty: others, uncounted: 0 },
          ],
        ]
        expect find_suspects(reviews_of(night, edit rng)) == model_suspects(night)
      }
    }
  }
}

test "names the machine that the faults follow" with scenarios {
  input = full_shot("a", 9, n => {
    (machine, tile) = if n % 3 == 2 { ("elm", 0) } else { ("ash", 70) }
    (machine, "{50 + n},{tile}")
  })

  stdout = """
    Redo 3 of 9 frames:
      a  2  black
      a  5  black
      a  8  black

    Suspect machines:
      elm  3 of 3 faulty, against 0 of 6 by the others on 1 shared shot

    """
  expect answer("", input) == redoing(stdout)
}

test "stale frames make no suspect on a shot that their machine had to itself" with scenarios {
  input = "shot smoke 1-6 version 2\n"
    + frame_lines("smoke", chunk(1, 6), n => plain(100 + n % 2), "elm", version: 1)
    + full_shot("dock", 12, n => (["ash", "elm", "oak"][n % 3], plain(100 + n % 2)))
  expect answer("", input) == redoing("Redo 6 of 18 frames:\n  smoke  1-6  stale\n")
}
