// Tells when a tile changes because something passes in front of it.
//
// How much the tile changes depends on the ground behind, so the tiles nearby may change far less,
// or the other way. What they share is the thing's own paint, which comes to each in its turn.
//
// The comments are worded for a tile that's being covered. One that's uncovered is the same with
// the footage run backward, which is when `way` is -1.
import ./footage { Footage }
import ./grids { headings }
import ./shifts

// Across more frames than this, the usual allowance for motion is enough.
const longest_passing_gap = 6
const most_strides = 5     // The paint is followed for this many strides each way.
const fewest_covered = 2   // It has to be seen to cover this many other tiles.
const slowest = 8          // It takes at most this many frames to cross a tile.
const finest = 1.12        // Each speed that's tried is this many times the next.
const shortest_ground = 8  // What a tile shows for this many frames is taken for its ground.

// How many tiles something goes at a time, and how many frames that takes.
data Stride { tiles: Int, frames: F64 }

// A guess that something has just covered a tile, at this frame.
data Cover { tile: Int, time: F64, paint: Int, stride: Stride, way: Int, backdrop: Int? }

pub fn explains(footage: Footage, from: Int, to: Int, tile: Int) -> Bool {
  (before, after) = (footage.pictures[from].grid, footage.pictures[to].grid)
  gap = footage.gap(from, to)
  gap <= longest_passing_gap
    and shifts.find(before, after, gap, footage.thresholds) is none
    and (is_covered(footage, from, to, tile) or is_covered(footage, to, from, tile))
}

// A slow edge takes a few more steps to cover all of the tile.
fn is_covered(footage: Footage, outer: Int, inner: Int, tile: Int) -> Bool {
  (way, sign) = ((inner - outer).sign(), footage.change(outer, inner, tile).sign())
  var end = inner
  for _ in 0..slowest {
    if is_covered_by(footage, outer, inner, tile, end) { return true }
    next = steady_from(footage, end + way, way) else break
    if sign * footage.change(end, next, tile) <= footage.thresholds.black { break }
    end = next
  }

  false
}

// The step from `outer` to `inner` has to lead away from the ground, and not past the paint. That
// shows in the picture `end`: in this tile, or beside it if it's only partly covered.
fn is_covered_by(footage: Footage, outer: Int, inner: Int, tile: Int, end: Int) -> Bool {
  (way, sign) = ((inner - outer).sign(), footage.change(outer, inner, tile).sign())
  (picture, tolerance) = (footage.pictures[end], Int(footage.thresholds.tolerance))
  time = F64(if way == 1 { picture.first() } else { picture.last() })
  backdrop = backdrop_of(footage, end)
  painted = picture.grid.within(tile, 1).filter(near => {
    paint = footage.value(end, near)
    sign * (footage.value(inner, tile) - paint) <= tolerance
      and not (backdrop is some(plain) and (paint - plain).abs() <= footage.thresholds.black)
  })

  strides(footage).any(stride => {
    own = Cover { tile, time, paint: footage.value(end, tile), stride, way, backdrop }
    ground = own.ground(footage) else return false
    sign * (ground - footage.value(outer, tile)) <= tolerance and painted.any(near => {
      cover = Cover { ..own, tile: near, paint: footage.value(end, near) }
      (near == tile or cover.is_seen(footage)) and headings.any(heading => {
        // The tile behind was covered earlier, so it only serves if the footage ends too soon.
        is_in_line = [-1, 1].any(side => own.moved(footage, heading, side)?.tile == near)
        not (is_in_line and footage.has(end + way)) and cover.travels(footage, heading, ground)
      })
    })
  })
}

// The brightness of a plain ground, if most of the picture has one.
fn backdrop_of(footage: Footage, index: Int) -> Int? {
  tiles = footage.pictures[index].grid.tiles.map(value => Int(value)).sorted()
  middle = tiles[tiles.size / 2]
  if 2 * tiles.count(value => (value - middle).abs() <= footage.thresholds.black) > tiles.size {
    middle
  } else {
    none
  }
}

fn strides(footage: Footage) -> List<Stride> {
  var speed = F64(footage.thresholds.speed), found = List<Stride>()
  while speed * F64(slowest) >= 1.0 {
    tiles = speed.ceil().to_int() else panic("a speed is at most 255")
    found.push(Stride { tiles, frames: F64(tiles) / speed })
    speed /= finest
  }

  found
}

// The same edge, this many strides later.
fn Cover.moved(self, footage: Footage, heading: (Int, Int), count: Int) -> Cover? {
  distance = count * @stride.tiles
  tile = try footage.pictures[0].grid.moved(@tile, (distance * heading.0, distance * heading.1))
  Cover { ..self, tile, time: @time + F64(count * @way) * @stride.frames }
}

// Whether the paint covers other tiles in a line, one after another. If they all have this ground,
// their changes are alike, and the usual allowance for motion is enough.
fn Cover.travels(self, footage: Footage, heading: (Int, Int), ground: Int) -> Bool {
  var covered = 0, is_varied = false
  for side in [-1, 1] {
    for count in 1..=most_strides {
      next = @moved(footage, heading, side * count) else break
      if next.painted_picture(footage) is none { break }
      under = next.ground(footage) else continue
      if next.is_seen(footage) { covered += 1 }
      if (under - ground).abs() > footage.thresholds.tolerance { is_varied = true }
    }
  }

  covered >= fewest_covered and is_varied
}

// A picture at about this time in which the tile shows the paint.
fn Cover.painted_picture(self, footage: Footage) -> Int? {
  around = [try picture_by(footage, @time, @way), try picture_by(footage, @time, -@way)]
  around.first_where(
    index => (footage.value(index, @tile) - @paint).abs() <= footage.thresholds.tolerance
  )
}

// The picture this many frames before the edge got to the tile, or else the footage's first.
fn Cover.earlier_picture(self, footage: Footage, frames: Int) -> Int {
  time = @time - F64(@way) * (@stride.frames + F64(frames))
  first = if @way == 1 { 0 } else { footage.pictures.size - 1 }
  picture_by(footage, time, -@way) else first
}

// Whether the tile's change stands out from the rest of the picture's. It doesn't if its ground is
// much like the paint.
fn Cover.is_seen(self, footage: Footage) -> Bool {
  (from, some(to)) = (@earlier_picture(footage, 1), @painted_picture(footage)) else return false
  change = footage.change(from, to, @tile).abs()
  if change <= footage.thresholds.black { return false }
  usual = footage.pictures[from].grid.typical_distance(footage.pictures[to].grid)
  change
    > 2 * usual + min(Int(footage.thresholds.black) + 2 * usual, Int(footage.thresholds.tolerance))
}

// What the tile showed before, unless that may be a flash, or the thing itself. It has to have
// lasted, or be there at an end of the footage. What stands out from a backdrop has to be at both.
fn Cover.ground(self, footage: Footage) -> Int? {
  tolerance = Int(footage.thresholds.tolerance)
  shown = List.filled_by(
    shortest_ground,
    back => footage.value(@earlier_picture(footage, back + 1), @tile),
  )
  ends = [0, footage.pictures.size - 1].count(
    index => (footage.value(index, @tile) - shown[0]).abs() <= tolerance
  )
  is_ground = if @backdrop is some(plain) and (shown[0] - plain).abs() > tolerance {
    ends == 2
  } else {
    ends > 0 or shown.all(value => (value - shown[0]).abs() <= 2 * tolerance)
  }

  if is_ground { shown[0] } else { none }
}

// The first picture from this time on that isn't plainly faulty, going either way.
fn picture_by(footage: Footage, time: F64, way: Int) -> Int? {
  index = if way == 1 {
    footage.pictures.partition_point(picture => F64(picture.last()) < time)
  } else {
    footage.pictures.partition_point(picture => F64(picture.first()) <= time) - 1
  }

  steady_from(footage, index, way)
}

// The same, from this picture on.
fn steady_from(footage: Footage, index: Int, way: Int) -> Int? {
  if not footage.has(index) { return none }
  if not footage.has(index - way) { return index }
  (before, after) = footage.neighbors(index - way)
  if way == 1 { after } else { before }
}
