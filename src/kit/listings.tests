// Writes listings for the tests that run the tool. A look gives a frame's grid, from its number.

// The `frame` lines for these numbers. Frame n finishes n minutes after one o'clock.
pub fn frame_lines(
  shot: Str,
  numbers: [Int],
  look: fn(Int) -> Text,
  machine: Str = "ash",
  version: Int = 7,
) -> Text {
  numbers
    .map(n => {
      finished = "2027-01-08T{(1 + n / 60).zero_pad(2)}:{(n % 60).zero_pad(2)}:00Z"
      "frame {shot} {n} {machine} {version} {finished} {look(n)}\n"
    })
    .join("")
}

// The numbers from `first` to `last`, both included.
pub fn chunk(first: Int, last: Int) -> List<Int> {
  List.filled_by(last + 1 - first, at => first + at)
}

// A shot with all of its wanted frames, from 1. `made` gives each one's machine and grid.
pub fn full_shot(name: Str, count: Int, made: fn(Int) -> (Text, Text), step: Int = 1) -> Text {
  var text = "shot {name} 1-{count}" + if step == 1 { "\n" } else { " step {step}\n" }
  for n in 1..=count by step {
    (machine, grid) = made(n)
    text.add(frame_lines(name, [n], _ => grid, machine))
  }

  text
}

// A shot in which ash made a frame for each grid.
pub fn listing_of(grids: [Text], name: Str = "a") -> Text {
  full_shot(name, grids.size, n => ("ash", grids[n - 1]))
}

// Who makes frame `n`, if elm's chunk is between ash's and oak's.
pub fn maker(n: Int, first: Int, last: Int) -> Text {
  if n < first { "ash" } else if n <= last { "elm" } else { "oak" }
}

pub fn grid_text(tiles: [Int], width: Int) -> Text {
  tiles.chunks(width).map(row => row.map(value => "{value}").join(",")).join("/")
}

// A grid of four tiles that are all alike.
pub fn plain(value: Int) -> Text { grid_text(List.filled(4, value), 2) }

// A still scene with a little noise, and the same a quarter too dark.
pub fn still(n: Int) -> Text { "{120 + n % 2},{160 + n % 3}/100,{80 + n / 2 % 2}" }
pub fn too_dark(n: Int) -> Text { "{90 + n % 2},{120 + n % 3}/75,{60 + n / 2 % 2}" }
