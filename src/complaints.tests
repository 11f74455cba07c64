// Nights that the crew has complained about, run through the real main.
import server/scenarios
import ./kit/listings { full_shot, grid_text, maker, plain }
import ./kit/tool { answer, passing, redoing }
import ./kit/shots

// The camera pans a quarter of a tile in each frame.
fn pan(n: Int, extra_light: Int = 0) -> Text {
  tiles = List.filled_by(32, tile => {
    wave = (0.7 * (F64(tile % 8) + F64(n) / 4.0) + F64(tile / 8)).sin()
    (110.5 + 35.0 * wave).to_int_clamped(0, 255) + extra_light
  })

  grid_text(tiles, 8)
}

test "three unevenly bright frames are redone, and not the good ones after them" with scenarios {
  input = full_shot("hall", 63, n => {
    value = [140, 180, 220].get(n - 31) else if n < 31 { 101 - n % 2 } else { 100 + n % 2 }
    (maker(n, 31, 33), plain(value))
  })

  expect answer("", input) == redoing("""
    Redo 3 of 63 frames:
      hall  31-33  flicker

    Suspect machines:
      elm  3 of 3 faulty, against 0 of 60 by the others on 1 shared shot

    """)
}

test "twelve unevenly bright frames in a slow pan are redone" with scenarios {
  extra_light = [45, 62, 88, 97, 71, 52, 40, 58, 79, 95, 66, 48]
  input = full_shot("yard", 60, n => ("ash", pan(n, extra_light.get(n - 25) else 0)))
  expect answer("--ranges", input) == redoing("yard 25-36\n")
}

test "a chunk of noise in a slow pan is redone, and its machine is named" with scenarios {
  noise = shots.grids_of(shots.noise)
  input = full_shot("field", 100, n => (maker(n, 41, 60), noise.get(n - 41) else pan(n)))
  expect answer("", input) == redoing("""
    Redo 20 of 100 frames:
      field  41-60  flicker

    Suspect machines:
      elm  20 of 20 faulty, against 0 of 80 by the others on 1 shared shot

    """)
}

test "a machine that's dark for part of its chunk is named, and not the one next to that"
    with scenarios {
  input = [("dock", 51), ("pier", 41)]
    .map(((name, first)) => full_shot(name, 120, n => {
      light = if first <= n < first + 30 { 90 } else { 120 }
      (maker(n, 41, 80), plain(light + n % 2))
    }))
    .join("")

  expect answer("", input) == redoing("""
    Redo 60 of 240 frames:
      dock  51-80  flicker
      pier  41-70  flicker

    Suspect machines:
      elm  60 of 80 faulty, against 0 of 160 by the others on 2 shared shots

    """)
}

test "an all-black frame in a dim, letterboxed shot is redone on a step of 10" with scenarios {
  input = full_shot("cellar", 81, step: 10, made: n => {
    (odd, third) = (n / 10 % 2, n / 10 % 3)
    lit = "0,0,0,0/{20 + odd},{25 + third},30,20/20,25,{30 + odd},20/0,0,0,0"
    ("ash", if n == 41 { "0,0,0,0/0,0,0,0/0,0,0,0/0,0,0,0" } else { lit })
  })

  expect answer("", input) == redoing("Redo 1 of 9 frames:\n  cellar  41  black\n")
}

test "but not if a fade leads to it" with scenarios {
  values = [120, 121, 120, 90, 60, 30, 0, 30, 60, 90, 120, 121, 120]
  input = full_shot("dusk", 121, n => ("ash", plain(values[n / 10])), step: 10)
  expect answer("", input) == passing(13)
}

// A car that's three tiles long passes a dark post. One tile of the wall may flash meanwhile.
fn road(flashes: Bool) -> Text {
  full_shot("road", 36, n => {
    tiles = List.filled_by(30, tile => {
      if flashes and n == 18 and tile == 28 { return 240 }
      if tile / 10 == 1 and 0 <= n - 13 - tile % 10 < 3 { return 200 }
      if tile % 10 == 4 { 60 } else { 150 }
    })

    (["ash", "elm", "oak"][(n - 1) / 4 % 3], grid_text(tiles, 10))
  })
}

test "a car that passes a dark post is no fault" with scenarios {
  expect answer("", road(flashes: false)) == passing(36)
}

test "a flash as it passes is redone alone" with scenarios {
  expect answer("", road(flashes: true)) == redoing("Redo 1 of 36 frames:\n  road  18  flicker\n")
}
