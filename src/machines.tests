import ./grids { Grid }
import ./listing { Render }
import ./spans { Span }

// Each letter is a frame by the machine of that name, and a capital is a faulty one.
fn shot_of(letters: Str, fault: Fault = :black_frame) -> Review {
  var verdicts = List<Verdict>()
  for number, letter in letters.bytes {
    render = Render {
      number,
      machine: "{Char(letter.lower_ascii())}",
      version: 1,
      finished: Moment.epoch(),
      grid: Grid { width: 1, tiles: [100] },
    }

    verdicts.push(Verdict { render, fault: if letter is 'A'..='Z' { fault } else { none } })
  }

  Review { name: letters, span: Span { first: 0, last: letters.size }, verdicts }
}

fn suspects_in(night: Str, fault: Fault = :black_frame) -> Text {
  shots = night.words().map(letters => shot_of(letters, fault))
  find_suspects(shots).map(suspect => suspect.machine).join(" ")
}

test "faults that follow a machine make it a suspect, over several shots too" {
  expect suspects_in("abCabCabC") == "c"
  expect suspects_in("abcD abcD abcD abcD") == "d"
  expect suspects_in("CBa".repeat(8)) == "b c"
}

test "a machine isn't suspected for a shot that it had to itself" {
  expect suspects_in("AAAAAAAAAAAA bcbcbcbcbcbcbcbc") == ""
  expect suspects_in("AAAAAAAAAAAA abcabcabcabc") == ""
  expect suspects_in("a".repeat(500) + " AbcAbcAbcAbc") == "a"
}

test "a machine isn't suspected for drawing most of a bad shot" {
  expect suspects_in("AAAAAAAAAaBBB abbbbbbbbbbbbbbbbbbbbbbbbbbbbbb") == ""
}

test "a few faults, a small excess or plain bad luck aren't enough" {
  expect suspects_in("AA" + "bc".repeat(50)) == ""
  expect suspects_in("AAAaBBbb".repeat(100)) == ""
  expect suspects_in("AAAaaaaaaabbbbbbbbbB") == ""
}

test "an old scene counts against a machine, but a leftover or a clash doesn't" {
  expect suspects_in("abC".repeat(6), :stale(2)) == "c"
  expect suspects_in("abC".repeat(6), each(Fault.leftover, Fault.clash)) == ""
}

type Letter = a | b | c | faulty_a | faulty_b

fn letters_of(letters: [Letter]) -> Text {
  letters.map(letter => "{Char("abcAB"[Int(letter)])}").join("")
}

test "a shot that one machine had to itself changes no suspicion" (
  shared: List<Letter>,
  alone: List<Bool>,
) {
  night = letters_of(shared).repeat(3)
  solo = alone.map(is_faulty => if is_faulty { "A" } else { "a" }).join("")
  expect suspects_in("{night} {solo}") == suspects_in(night)
}
