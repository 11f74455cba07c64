// Finds single black frames in a ramp: an entrance, an exit or a fade that goes on across them.
//
// Near a ramp's dark end, such a frame cuts off a dim picture that would pass for a flash. So it
// has to be found before flashes are, and before the black that's meant is judged.
//
// `way` is 1 if the ramp rises, or -1 if it falls. The comments are worded for one that rises.
import ./footage { Footage }

// Returns the indexes of the black pictures.
pub fn find_breaks(footage: Footage) -> List<Int> {
  List
    .filled_by(footage.pictures.size, index => index)
    .filter(
      index => is_lone_black(footage, index)
        and [-1, 1].any(way => runs_across(footage, index, way))
    )
}

// Fills these pictures in from the two beside each, with the light itself halfway between them.
// That's the square of the brightness.
pub fn filled(footage: Footage, breaks: [Int]) -> Footage {
  var pictures = copy footage.pictures
  for index in breaks {
    for tile, edit value in pictures[index].grid.tiles {
      squares = footage.beside(index).sum(other => footage.value(other, tile).pow(2))
      value = u8((squares / 2).isqrt())
    }
  }

  footage.rebuilt_from(pictures)
}

fn is_lone_black(footage: Footage, index: Int) -> Bool {
  [index - 1, index + 1].all(beside => footage.has(beside) and not footage.is_black(beside))
    and footage.is_black(index)
    and footage.pictures[index].numbers.size == 1
}

fn runs_across(footage: Footage, index: Int, way: Int) -> Bool {
  (dimmer, brighter) = (index - way, index + way)
  gain = net_light(footage, brighter) - net_light(footage, dimmer)
  fits = if 8 * gain < net_light(footage, brighter) {
    is_all_in(footage, index, way)
  } else {
    was_rising(footage, index, way)
      and began_earlier(footage, index, way)
      and not is_spark(footage, dimmer, brighter)
  }

  fits
    and brightest(footage, brighter) > footage.thresholds.tolerance
    and grows_into(footage, dimmer, brighter)
}

// If the light was falling before, the black picture is the bottom of a dip, or follows an exit.
fn was_rising(footage: Footage, index: Int, way: Int) -> Bool {
  (low, high) = (net_light(footage, index - way), net_light(footage, index + way))
  not footage.has(index - 2 * way)
    or 4 * (low - net_light(footage, index - 2 * way)) >= min(high - low, low)
}

// Whether something small is already wholly in view over black, so that the light stays level.
fn is_all_in(footage: Footage, index: Int, way: Int) -> Bool {
  next = onward(footage, index + way, way) else return false
  level = net_light(footage, index + way)
  tiles = footage.pictures[next].grid.tiles
  2 * tiles.count(value => value <= footage.thresholds.black) > tiles.size
    and [index - way, next].all(other => 8 * (net_light(footage, other) - level).abs() < level)
    and not (footage.has(index - 2 * way) and 8 * net_light(footage, index - 2 * way) > 9 * level)
}

// Whether the light in one picture is still there in the other, or close by.
fn grows_into(footage: Footage, dimmer: Int, brighter: Int) -> Bool {
  grid = footage.pictures[brighter].grid
  highest = grid.highest_near(grid.tiles.map(value => Int(value)), footage.reach(dimmer, brighter))
  for tile, value in footage.pictures[dimmer].grid.tiles {
    if value > 2 * highest[tile] + footage.thresholds.tolerance { return false }
  }

  true
}

// Whether the dim picture has only a few tiles lit, though a fade would leave most of them so.
fn is_spark(footage: Footage, dimmer: Int, brighter: Int) -> Bool {
  tiles = footage.pictures[brighter].grid.tiles
  (low, high) = (brightest(footage, dimmer), brightest(footage, brighter))
  expected = tiles.count(value => low * value > high * footage.thresholds.tolerance)
  lit = footage.pictures[dimmer].grid.tiles.count(value => value > footage.thresholds.black)
  2 * expected > tiles.size and 4 * lit < expected
}

fn brightest(footage: Footage, index: Int) -> Int {
  footage.pictures[index].grid.tiles.max() else panic("a grid has tiles")
}

// Whether the ramp, followed back from its brighter side, is still above the dim picture when it
// gets to the black one. If not, it may begin from that black, and the dim picture is the odd one
// out.
fn began_earlier(footage: Footage, index: Int, way: Int) -> Bool {
  (dimmer, brighter) = (index - way, index + way)
  next = onward(footage, brighter, way) else return true
  gain = net_light(footage, brighter) - net_light(footage, dimmer)

  // A flash falls back again.
  if 8 * (net_light(footage, brighter) - net_light(footage, next)) > gain { return false }

  // A ramp that gathers pace was slower still before.
  first = pace(footage, brighter, next)
  second = onward(footage, next, way).map(last => pace(footage, next, last)) else first
  lost = min(first, 2 * first - second) * footage.gap(index, brighter)

  // A picture that's too faint to be a flash gets the benefit of the doubt.
  is_faint = brightest(footage, dimmer) <= footage.thresholds.tolerance
  gain > if is_faint { 3 * lost / 4 } else { lost }
}

// The next picture, passing over one that may be another break.
fn onward(footage: Footage, index: Int, way: Int) -> Int? {
  next = index + way
  if not footage.has(next) { return none }
  if is_lone_black(footage, next) { next + way } else { next }
}

// How much light is gained in each frame.
fn pace(footage: Footage, from: Int, to: Int) -> Int {
  (net_light(footage, to) - net_light(footage, from))
    / (footage.pictures[to].first() - footage.pictures[from].first()).abs()
}

// Unlike the total light, this leaves out what's black, since its noise could outweigh the first of
// an entrance.
fn net_light(footage: Footage, index: Int) -> Int {
  footage.pictures[index].grid.tiles.sum(
    value => max(Int(value) - Int(footage.thresholds.black), 0)
  )
}
