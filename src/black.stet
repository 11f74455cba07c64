// Finds black frames and black tiles. A machine often renders many frames in a row, so this looks
// at each whole run of black, however long, and asks how the picture got into it and out of it.
import ./black_across_gaps
import ./camera { Camera }
import ./darkness
import ./fades { is_fading }
import ./footage { Footage }
import ./meters { Area, Meter }
import ./patches
import ./pictures { Spot, missing_between }
import ./sudden { is_sudden }
import ./thresholds { bright, longest_flash }

const limb_width = 3  // A gap that opens between two limbs is within this many tiles of the ground.

const long_gap = 3  // Across this many missing frames, even noise can pass for a fade to black.

// Pictures in a row that are all black or all lit. `end` isn't included.
data Run { start: Int, end: Int, is_black: Bool }

// One side of a black run: its outermost picture, and the lit one next to that.
data Side { black: Int, lit: Int }

// Whether no frame is missing between the two.
fn Side.is_seen(self, footage: Footage) -> Bool {
  missing_between(footage.pictures, @black, @lit) == 0
}

fn runs_of(count: Int, is_black: fn(Int) -> Bool) -> List<Run> {
  var runs = List<Run>()
  for index in 0..count {
    black = is_black(index)
    if edit runs.last() is some(last) and last.is_black == black {
      last.end += 1
    } else {
      runs.push(Run { start: index, end: index + 1, is_black: black })
    }
  }

  runs
}

fn Run.sides(self, count: Int) -> List<Side> {
  var sides = List<Side>()
  if @start > 0 { sides.push(Side { black: @start, lit: @start - 1 }) }
  if @end < count { sides.push(Side { black: @end - 1, lit: @end }) }
  sides
}

// What a run of black pictures is. It's unclear if only missing frames excuse it.
type Blackout = meant | unclear | faulty

// One abrupt edge is enough if it's seen. Missing frames could hide a fade, so one next to them
// isn't. Footage that's black from end to end has no fade or exit to explain it.
fn judge(footage: Footage, run: Run) -> Blackout {
  if black_across_gaps.is_dropout(footage, run.start) { return :faulty }

  sides = run.sides(footage.pictures.size)
  abrupt = sides.filter(side => picture_drops_out(footage, side))
  if abrupt.size == sides.size or abrupt.any(side => side.is_seen(footage)) { return :faulty }
  if sides.any(side => side.is_seen(footage)) { :meant } else { :unclear }
}

// The indexes of the pictures that are black all over, in runs of this kind.
fn blackouts(footage: Footage, kind: Blackout) -> List<Int> {
  var found = List<Int>()
  for run in runs_of(footage.pictures.size, index => footage.is_black(index)) {
    if run.is_black and judge(footage, run) == kind {
      for index in run.start..run.end { found.push(index) }
    }
  }

  found
}

// Returns the indexes of the pictures that are black all over, and that no fade or exit explains.
pub fn find_frames(footage: Footage) -> List<Int> { blackouts(footage, :faulty) }

// Black that's meant seems to drop out on both sides of a flash. This finds the flashes that are
// all that's wrong with it, and returns the brightest tile of each, by the picture's index.
pub fn find_flashes(footage: Footage) -> Map<Int, Int> {
  var found = Map<Int, Int>()
  indexes = List.filled_by(footage.pictures.size, index => index)
  flashes = indexes.filter(index => stands_out(footage, index))
  if flashes.is_empty() { return found }

  var pictures = copy footage.pictures
  for index in flashes {
    for edit value in pictures[index].grid.tiles { value = 0 }
  }

  dark = footage.rebuilt_from(pictures)
  meant = Set.of(blackouts(dark, :meant).flat_map(index => dark.pictures[index].numbers))
  blamed = Set.of(find_frames(footage))
  for index in flashes {
    picture = footage.pictures[index]
    if meant.has(picture.numbers[0]) and footage.beside(index).any(other => blamed.has(other)) {
      found[index] = picture.grid.tiles.find_max_by(value => value) else panic("a grid has tiles")
    }
  }

  found
}

// Whether a picture is brief, and stands out from a black one and any other that's next to it. One
// that stands for longer is trusted over the black.
fn stands_out(footage: Footage, index: Int) -> Bool {
  picture = footage.pictures[index]
  if footage.is_black(index) or picture.numbers.size > longest_flash { return false }
  beside = footage.beside(index)
  if not beside.any(other => footage.is_black(other)) { return false }

  grids = beside.map(other => footage.pictures[other].grid)
  apart = grids[0].distance(grids[grids.size - 1])
  grids.all(grid => picture.grid.distance(grid) > 2 * apart)
}

// A run of black in one tile, and the runs that are around it.
data Streak {
  tile: Int,
  runs: [Run],
  at: Int,
  is_rare: Bool,  // The black doesn't outnumber the tile's light by much.
}

// Finds the tiles that go black and come back too abruptly for motion.
pub fn find_tiles(footage: Footage) -> Map<Int, Int> {
  first_tiles(find_streaks(footage, streak => streak.is_rare and is_abrupt(footage, streak)))
}

// Finds the tiles that stay black and take their light out of the picture. Motion nearby doesn't
// excuse that.
pub fn find_lost_tiles(footage: Footage) -> Map<Int, Int> {
  first_tiles(find_streaks(footage, streak => loses_light(footage, streak)))
}

// Finds what those two would, but for its being in the majority, if it's a patch inside a lit
// picture. It may also be a window, so whatever lit it up for a while gets a closer look.
pub fn find_lasting_patches(footage: Footage) -> List<Spot> {
  spots = find_streaks(footage, streak => {
    (run, tile) = (streak.runs[streak.at], streak.tile)
    not streak.is_rare
      and footage.pictures[0].grid.is_surrounded(tile)
      and (is_abrupt(footage, streak) or loses_light(footage, Streak { ..streak, is_rare: true }))
      and not run.sides(footage.pictures.size).all(
        side => darkness.is_lit_over(
          footage,
          Spot { index: side.black, tile },
          side.lit - side.black,
        )
      )
  })

  patches.seen_bright(footage, spots)
}

// The first of these tiles in each picture that has one, by the picture's index.
pub fn first_tiles(spots: [Spot]) -> Map<Int, Int> {
  var found = Map<Int, Int>()
  for spot in spots { _ = found.get_or_insert(spot.index, spot.tile) }
  found
}

// Returns each picture's part in the faulty streaks, tile by tile. One that a pan brings in and
// takes away again is never faulty.
fn find_streaks(footage: Footage, is_faulty: fn(Streak) -> Bool) -> List<Spot> {
  count = footage.pictures.size
  var found = List<Spot>(), camera = Camera()
  first = footage.pictures.first() else return found
  for tile in 0..first.grid.tiles.size {
    runs =
      runs_of(count, index => footage.pictures[index].grid.tiles[tile] <= footage.thresholds.black)
    lit_frames = runs.sum(run => if run.is_black { 0 } else { length(footage, run) })
    black_frames = footage.frame_count(0, count) - lit_frames
    for at, run in runs {
      if not run.is_black { continue }

      // A flash in a black sky is the fault, and not the sky before and after it. So the black
      // mustn't outnumber the light by much, in the footage or right here.
      odds = if borders_lasting_black(footage, run, tile) { 1 } else { 3 }
      lit_beside =
        [at - 1, at + 1].filter_map(beside => runs.get(beside).map(lit => length(footage, lit)))
      is_rare = black_frames <= odds * lit_frames
        and lit_beside.any(lit => length(footage, run) <= odds * lit)
      if is_faulty(Streak { tile, runs, at, is_rare })
          and not [run.start, run.end - 1].all(index => camera.carries(footage, Spot {
            index,
            tile,
          })) {
        for index in run.start..run.end { found.push(Spot { index, tile }) }
      }
    }
  }

  found
}

fn is_abrupt(footage: Footage, streak: Streak) -> Bool {
  (run, tile) = (streak.runs[streak.at], streak.tile)
  telling_sides(footage, run).all(side => tile_drops_out(footage, run, side, tile))
    and not is_slow_bar(footage, run, tile)
}

// The run has to last two frames or more, between two where the tile is bright.
fn loses_light(footage: Footage, streak: Streak) -> Bool {
  Streak { tile, runs, at, is_rare } = streak
  run = runs[at]
  (before, after) = (run.start - 1, run.end)
  if not (footage.has(before) and footage.has(after)) or length(footage, run) < 2 { return false }
  light = min(footage.value(before, tile), footage.value(after, tile))
  if light < bright { return false }

  far_ends = [(runs[at - 1].start, -1), (runs[at + 1].end - 1, 1)]
  Area.all.any(area => {
    meter = Meter { area, tile }
    lost = meter.dip(footage, before, after) else return false

    // If the tile is mostly black, the light on both sides may be flashes, which end as abruptly.
    is_moving_in = far_ends.any(
      ((lit, way)) => footage.has(lit + way)
        and 2 * (meter.read(footage, lit) - meter.read(footage, lit + way)) < lost
    )
    2 * lost >= light and (is_rare or is_moving_in)
  })
}

// A side that's across a long gap doesn't show how the black began or ended, so the other decides.
fn telling_sides(footage: Footage, run: Run) -> List<Side> {
  sides = run.sides(footage.pictures.size)
  seen = sides.filter(side => missing_between(footage.pictures, side.black, side.lit) < long_gap)
  if seen.is_empty() { sides } else { seen }
}

fn length(footage: Footage, run: Run) -> Int { footage.frame_count(run.start, run.end) }

// Whether a tile next to this one stays black on the far side of the run's edge.
fn borders_lasting_black(footage: Footage, run: Run, tile: Int) -> Bool {
  run.sides(footage.pictures.size).any(side => {
    grid = footage.pictures[side.lit].grid
    grid.any_near(tile, 1, near => grid.tiles[near] <= footage.thresholds.black)
  })
}

// Whether the run is something thin and dark that passes slowly. That leaves no tile dark in the
// picture next to the run, where it straddles two.
fn is_slow_bar(footage: Footage, run: Run, tile: Int) -> Bool {
  if length(footage, run) - footage.pictures[run.start].hidden > 1 { return false }
  var is_slow = false
  for side in run.sides(footage.pictures.size) {
    next = side.lit + (side.lit - side.black)
    if not footage.has(next) { continue }
    is_slow = footage.gap(side.lit, side.black) > 1
      or footage.change(side.lit, next, tile) > footage.thresholds.black
    if not is_slow { return false }
  }

  is_slow and darkness.travels_through(footage, Spot { index: run.start, tile })
}

fn picture_drops_out(footage: Footage, side: Side) -> Bool {
  grid = footage.pictures[side.lit].grid
  for tile in 0..grid.tiles.size {
    if drops_out(
      footage,
      side,
      tile,
      grid.is_near_edge(tile, footage.reach(side.lit, side.black)),
    ) {
      return true
    }
  }

  false
}

fn tile_drops_out(footage: Footage, run: Run, side: Side, tile: Int) -> Bool {
  grid = footage.pictures[side.lit].grid
  has_dark_neighbor = grid.any_near(
    tile,
    footage.reach(side.lit, side.black),
    near => 3 * Int(grid.tiles[near]) <= Int(grid.tiles[tile]),
  )
  drops_out(footage, side, tile, has_dark_neighbor or uncovers_ground(footage, run, side, tile))
}

// Ground can come into view with no dark tile next to it: in a gap that opens inside the tile, or
// from outside the picture. It shows as ground by other black close by, or by spreading.
fn uncovers_ground(footage: Footage, run: Run, side: Side, tile: Int) -> Bool {
  grid = footage.pictures[side.lit].grid
  next = side.lit + (side.lit - side.black)
  gap = footage.gap(side.lit, side.black)
  may_be_opening = not footage.has(next)
    or grid.is_near_edge(tile, footage.thresholds.speed)
    or 4 * gap * footage.change(side.lit, next, tile) >= footage.change(side.black, side.lit, tile)
  if may_be_opening
      and grid.any_near(tile, limb_width, near => footage.is_black_at(side.lit, near)) {
    return true
  }

  // A tile that's dropped just ahead of an edge seems to spread too, but nothing leads up to it.
  has_lead_up = may_be_opening
    or gap > 1
    or grid.any_near(tile, 1, near => footage.change(side.lit, next, near) > 0)
  has_lead_up
    and grid.any_near(
      tile,
      footage.reach(side.lit, side.black),
      near => follows_into_black(footage, run, side, near),
    )
}

// Whether a tile that's still lit at this side of a run darkens all the way to black during it.
fn follows_into_black(footage: Footage, run: Run, side: Side, tile: Int) -> Bool {
  way = side.black - side.lit
  var index = side.black
  while run.start <= index + way < run.end and footage.change(index, index + way, tile) < 0 {
    index += way
  }

  footage.is_black_at(index, tile) and not footage.is_black_at(side.black, tile)
}

// Motion alone doesn't excuse black, or it would be missed in every busy picture. The tile also has
// to be fading already, or have somewhere for the dark to come from.
fn drops_out(footage: Footage, side: Side, tile: Int, dark_can_move_in: Bool) -> Bool {
  drop = footage.change(side.black, side.lit, tile)
  if drop <= footage.leeway(side.lit, side.black) { return false }

  not (dark_can_move_in or is_fading(footage, side.black, side.lit, tile))
    or is_sudden(footage, side.lit, side.black, tile)
}
