// Plants faults in made-up nights, and expects the reports to hold just those frames.
import random
import server/scenarios
import ./kit/listings { grid_text }
import ./kit/tool { answer, redoing }
import ./listing { Listing }
import ./review

const height = 7
const clip_length = 30
const first_frame = 1001
const ring: [Int] = [9, 10, 11, 12, 13, 14, 22, 21, 20, 19, 18, 17]

table Planted  | reason: Str {
  missing      | "missing"
  stale        | "stale"
  black_frame  | "black"
  black_tile   | "black"
  bright_frame | "flicker"
  bright_tile  | "flicker"
  frozen       | "frozen"
}

// A pan changes a tile by up to `motion` in each frame. Flicker brightens by `flash`, which has to
// be well above that.
table Scene   | motion: Int? | flash: Int {
  light       | none         | 30
  dark_object | none         | 30
  slow_pan    | 6            | 80
  fast_pan    | 15           | 80
}

// What a clip shows. The speed is in quarter tiles a frame.
data Take { scene: Scene, is_letterboxed: Bool, speed: Int, width: Int, set: List<Int> }

fn Take.new(scene: Scene, is_letterboxed: Bool, edit rng: random.Rng) -> Take {
  speed = rng.between(1, 4)
  contrast = if scene.motion is some(motion) { 4 * motion / speed } else { 60 }
  set_width = 9 + clip_length * speed / 4
  set = List.filled_by(set_width * height, _ => 40 + rng.between(0, contrast))
  Take {
    scene,
    is_letterboxed,
    speed,
    width: if scene == :dark_object { set_width } else { 8 },
    set,
  }
}

// A textured set that slowly brightens. A light goes round a ring of tiles near its top, or a black
// box crosses there, or the camera pans. `stop` is how many whole tiles any of those has moved.
fn Take.shade(self, frame: Int, stop: Int, tile: Int) -> Int {
  (column, row) = (tile % @width, tile / @width)
  pan = if @scene.motion is none { 0 } else { stop }
  shade = frame / 2 + @set[row * (@set.size / height) + column + pan]
  match @scene {
    :light if tile == ring[stop % ring.size] => shade + 100
    :dark_object if 1 <= row <= 2 and 2 <= column - stop <= 4 => 0
    else => shade
  }
}

fn Take.tiles_at(self, frame: Int) -> List<Int> {
  (stop, part) = (frame * @speed / 4, frame * @speed % 4)
  List.filled_by(
    @width * height,
    tile => ((4 - part) * @shade(frame, stop, tile) + part * @shade(frame, stop + 1, tile)) / 4,
  )
}

fn Take.spoiled(self, frame: Int, fault: Planted?, previous: [Int], tile: Int) -> List<Int> {
  var tiles = @tiles_at(frame)
  match fault {
    some(:black_frame) => tiles = tiles.map(_ => 0)
    some(:black_tile) => tiles[tile] = 0
    some(:bright_frame) => tiles = tiles.map(value => value + @scene.flash)
    some(:bright_tile) => tiles[tile] += @scene.flash
    some(:frozen) => tiles = copy previous
    some(:missing | :stale) | none => {}
  }

  tiles
}

fn Take.grid_of(self, tiles: [Int]) -> Text {
  grid = grid_text(tiles, @width)
  bar = "0" + ",0".repeat(@width - 1)
  if @is_letterboxed { "{bar}/{grid}/{bar}" } else { grid }
}

// Runs of one to three faults, with at least four good frames between them.
fn plan_faults(edit rng: random.Rng) -> List<Planted?> {
  var plan = List<Planted?>()
  plan.grow_by(rng.below(8), none)
  while plan.size < clip_length {
    fault = Planted.all[rng.below(Planted.all.size)]
    if plan.is_empty() and fault == :frozen { plan.push(none) }  // It needs a picture to repeat.
    plan.grow_by(rng.between(1, 3), fault)
    plan.grow_by(rng.between(4, 12), none)
  }

  plan.truncate(clip_length)
  plan
}

data Made { fault: Planted?, machine: Text, grid: Text }
data Shot { name: Text, frames: List<Made> }

// The good frames go to any of the crew, and the faulty ones to its first machine.
fn Take.film(self, crew: [Str], edit rng: random.Rng) -> List<Made> {
  tile = rng.between(5 * @width, height * @width - 1)  // The light would hide a fault beside it.
  var frames = List<Made>(), tiles = List<Int>()
  for frame, fault in plan_faults(edit rng) {
    tiles = @spoiled(frame, fault, tiles, tile)
    machine = crew[if fault is none { rng.below(crew.size) } else { 0 }]
    frames.push(Made { fault, machine, grid: @grid_of(tiles) })
  }

  frames
}

fn shoot(
  name: Str,
  scene: Scene,
  clips: Int,
  is_letterboxed: Bool,
  crew: [Str],
  edit rng: random.Rng,
) -> Shot {
  var frames = List<Made>()
  for _ in 0..clips {
    frames.append(Take(scene, is_letterboxed, edit rng).film(crew, edit rng))
  }

  Shot { name, frames }
}

// After the shots' own lines, the rest are in any order.
fn shuffled_listing(shots: [Shot], edit rng: random.Rng) -> Text {
  var lines = List<Text>()
  for shot in shots {
    for index, made in shot.frames {
      number = first_frame + index
      if index % clip_length == 0 { lines.push("cut {shot.name} {number}\n") }
      if made.fault == :missing { continue }
      version = if made.fault == :stale { 1 } else { 2 }
      lines.push(
        "frame {shot.name} {number} {made.machine} {version} 2027-01-08T01:00:00Z {made.grid}\n"
      )
    }
  }

  rng.shuffle(edit lines)
  heads = shots.map(shot => "shot {shot.name} {first_frame}-{first_frame + shot.frames.size - 1}\n")
  (heads + lines).join("")
}

// Each run of faulty frames, as its range and its reasons.
fn Shot.runs(self) -> List<(Text, Text)> {
  var runs = List<(Text, Text)>(), first = first_frame
  for run in @frames.chunks_by(made => made.fault is none) {
    range = if run.size == 1 { "{first}" } else { "{first}-{first + run.size - 1}" }
    first += run.size
    reasons = run.filter_map(made => made.fault?.reason).sorted_by(reason => reason != "missing")
    counts = reasons.group_by(reason => reason).map((reason, all) => "{all.size} {reason}")
    if counts.size == 1 { runs.push((range, reasons[0])) }
    if counts.size > 1 { runs.push((range, counts.join(", "))) }
  }

  runs
}

fn Shot.ranges(self) -> Text { "{@name} {@runs().map(run => run.0).join(",")}\n" }

// The lines of the report on some shots, of which elm shared the first few.
fn report_on(shots: [Shot], shared: Int) -> List<Text> {
  frames = shots.flat_map(shot => shot.frames)
  var lines: List<Text> = [
    "Redo {frames.count(made => made.fault is not none)} of {frames.size} frames:",
  ]
  for shot in shots {
    for (range, reasons) in shot.runs() { lines.push("{shot.name} {range} {reasons}") }
  }

  listed = shots[..shared].flat_map(shot => shot.frames).filter(made => made.fault != :missing)
  own = listed.count(made => made.machine == "elm")
  faulty = listed.count(made => made.fault is not none)
  evidence = "{faulty} of {own} faulty, against 0 of {listed.size - own} by the others"
  lines + ["", "Suspect machines:", "elm {evidence} on {shared} shared shots"]
}

fn without_padding(printed: Str) -> List<Text> {
  printed.lines().map(line => line.words().list().join(" "))
}

test "both reports hold each planted fault once, and no other frame" (seed: u64) with scenarios {
  var rng = random.new(seed)
  crew = ["elm", "ash", "oak"]
  shots = [
    shoot("dock", :light, clips: 3, is_letterboxed: false, crew, edit rng),
    shoot("road", :light, clips: 1, is_letterboxed: false, crew, edit rng),
    shoot("wide", :light, clips: 2, is_letterboxed: true, crew, edit rng),
    shoot("solo", :light, clips: 1, is_letterboxed: false, ["yew"], edit rng),
  ]

  input = shuffled_listing(shots, edit rng)
  expect answer("--ranges", input) == redoing(shots.map(shot => shot.ranges()).join(""))
  expect without_padding(answer("", input).stdout) == report_on(shots, shared: 3)
}

// The picture checks are estimates, and they misjudge a few frames in the harder scenes.
data Errors { missed: Int = 0, blamed: Int = 0 }

fn Errors.count(edit self, shot: Shot, edit rng: random.Rng) {
  var night = Listing.new()
  for line in shuffled_listing([shot], edit rng).lines() { night.add_line(line) }
  redo = review.review(night.shots[shot.name]).redo()
  for index, made in shot.frames {
    is_redone = redo.any(span => span.has(first_frame + index))
    if made.fault is not none and not is_redone { @missed += 1 }
    if made.fault is none and is_redone { @blamed += 1 }
  }
}

// Counts over 12,000 frames, of which about 2,500 are faulty.
fn errors_in(scene: Scene, is_letterboxed: Bool) -> Errors {
  var rng = random.new(1), errors = Errors {}
  for _ in 0..400 {
    errors.count(shoot("a", scene, clips: 1, is_letterboxed, ["ash"], edit rng), edit rng)
  }

  errors
}

// These are today's counts of faulty frames that are missed, and good ones that are redone. Lower
// one when it improves. If one rises, the checks have got worse.
test errors_in {
  :light, false       => Errors { missed: 0, blamed: 0 }
  :light, true        => Errors { missed: 0, blamed: 0 }
  :dark_object, false => Errors { missed: 0, blamed: 1 }
  :dark_object, true  => Errors { missed: 0, blamed: 1 }
  :slow_pan, false    => Errors { missed: 0, blamed: 0 }
  :slow_pan, true     => Errors { missed: 0, blamed: 0 }
  :fast_pan, false    => Errors { missed: 10, blamed: 5 }
  :fast_pan, true     => Errors { missed: 11, blamed: 4 }
}
