// Finds bursts: runs of pictures that leap off the footage's course, and then leap back to it.
//
// The changes inside one would pass for motion, and excuse each other. So a burst is found by the
// calm footage on both sides of it, and can then be judged as a whole, as an even flash would be.
import ./leaps { Reel, Stretch, leap_ratio }
import ./pictures { Picture, duration }
import ./pulses
import ./thresholds { Thresholds, longest_flicker }

const shortest_course = 4  // Fewer frames than this may be alike by chance.
const shortest_look = 8    // Uneven flicker is seldom calm for this many.
const most_stretches = 50  // This many later stretches are tried for the way back.

// `from` and `to` are the indexes of the pictures on both sides. A burst is wild if its pictures
// keep differing from each other. Otherwise it's an even flash, or a look that's meant.
pub data Burst { from: Int, to: Int, is_wild: Bool }

// Two stretches that seem to be on one course, by their indexes.
data Bridge { start: Int, end: Int, weight: Int }

// How well a stretch takes up an earlier one's course.
table Fit | weight: Int {
  close   | 2
  loose   | 1
}

// The bursts are in order, and don't overlap.
pub fn find(pictures: [Picture], thresholds: Thresholds) -> List<Burst> {
  reel = Reel { pictures, thresholds }
  stretches = reel.stretches()
  bridges = long_bridges(reel, stretches) + short_bridges(reel, stretches)

  // The good frames between two flashes leap off and back too, so the longest looks go first.
  var is_spanned = List.filled(stretches.size, false), is_pier = copy is_spanned
  var found = List<Burst>()
  for Bridge { start, end, .. } in bridges.sorted_by(bridge => -bridge.weight) {
    if is_spanned[start..=end].has(true) or is_pier[start + 1..end].has(true) { continue }
    under = bursts_under(reel, stretches[start..=end])
    if under.is_empty() { continue }
    found.append(under)
    for edit spanned in is_spanned[start + 1..end] { spanned = true }
    is_pier[start] = true
    is_pier[end] = true
  }

  found.sorted_by(burst => burst.from)
}

// The burst that a picture is in, of those that `find` returned.
pub fn burst_around(bursts: [Burst], index: Int) -> Burst? {
  burst = try bursts.get(bursts.partition_point(it => it.to <= index))
  if burst.from < index { burst } else { none }
}

// Pairs each stretch that may show the course with the later ones that may take it up again.
fn long_bridges(reel: Reel, stretches: [Stretch]) -> List<Bridge> {
  piers = List
    .filled_by(stretches.size, at => at)
    .filter(at => at == 0 or at == stretches.size - 1 or stretches[at].frames >= shortest_course)
  var found = List<Bridge>()
  for place, start in piers {
    var calm = 0
    for end in piers[place + 1..].first_items(most_stretches) {
      (before, after) = (stretches[start], stretches[end])
      if fit_of(reel, before, after) is some(fit) {
        if end > start + 1 and can_bear(reel, before, after) {
          found.push(Bridge { start, end, weight: fit.weight * (before.frames + after.frames) })
        }

        if fit == :close { break }
      }

      if after.frames >= shortest_look { calm += after.frames }
      if calm > longest_flicker { break }
    }
  }

  found
}

// A run that's too long for flicker may pass, so it takes more to show that it's off the course.
fn can_bear(reel: Reel, before: Stretch, after: Stretch) -> Bool {
  frames = reel.pictures[after.first].place - reel.pictures[before.last + 1].place
  longer = max(before.frames, after.frames)
  if frames <= longest_flicker { return longer >= shortest_course }
  longer >= shortest_look and 5 * (before.frames + after.frames) >= frames
}

// Where faults come close together, brief stretches will do if the very same picture is soon back.
fn short_bridges(reel: Reel, stretches: [Stretch]) -> List<Bridge> {
  var found = List<Bridge>()
  for start, before in stretches {
    soon = stretches[start + 1..].first_items(shortest_look)
    passed = soon.find_where(after => is_same(reel, before.last, after.first)) else continue
    frames = before.frames + soon[passed].frames
    if passed > 0 and frames >= max(shortest_course, frames_in(soon[..passed])) {
      found.push(Bridge { start, end: start + 1 + passed, weight: Fit.close.weight * frames })
    }
  }

  found
}

fn is_same(reel: Reel, one: Int, other: Int) -> Bool {
  reel.distance(one, other) <= reel.tolerance()
}

fn frames_in(stretches: [Stretch]) -> Int { stretches.sum(stretch => stretch.frames) }

// Things move on meanwhile, so it's mainly the light that has to be back. That may drift as it does
// on either side, and wanders a little as things come and go.
fn fit_of(reel: Reel, before: Stretch, after: Stretch) -> Fit? {
  (from, to) = (before.last, after.first)
  is_shown_before = before.frames >= min(after.frames, shortest_look)
  (course, end) = if is_shown_before { (before, from) } else { (after, to) }
  (frames, tolerance) = (F64(duration(reel.pictures, from, to)), reel.tolerance())
  moved = reel.pace_at(course, end) * frames
  if reel.distance(from, to) > tolerance + leap_ratio * moved { return none }

  (gain, drift) = (reel.gain(from, to), reel.drift_at(course, end) * frames)
  if (gain - drift).abs() <= tolerance { return :close }
  later = if after.frames >= shortest_look { reel.drift_at(after, to) * frames } else { 0.0 }
  stray = (gain - gain.clamp(min(min(drift, later), 0.0), max(max(drift, later), 0.0))).abs()
  if stray <= tolerance + min(moved / 3.0, 2.0 * tolerance) { :loose } else { none }
}

// The first and the last of these stretches are on one course. So may some between them be.
fn bursts_under(reel: Reel, stretches: [Stretch]) -> List<Burst> {
  (first, last) = (stretches[0], stretches[stretches.size - 1])
  pace = max(reel.pace_at(first, first.last), reel.pace_at(last, last.first))

  // A camera that looks aside and back gets further away than its first step takes it.
  onset = reel.distance(first.last, first.last + 1)
  is_undone = is_same(reel, first.last, last.first)
    and stretches[1..].all(stretch => reel.distance(first.last, stretch.first) < 2.0 * onset)
  if not (reel.leaps_off(first, 1, is_undone) and reel.leaps_off(last, -1, is_undone))
      or pulses.is_smooth(reel, first.last, last.first, pace) {
    return []
  }

  var found = List<Burst>(), start = 0
  for end in 1..stretches.size {
    (from, after) = (stretches[start].last, stretches[end])
    if after != last and not is_on_course(reel, from, after, last.first, pace) { continue }
    inside = stretches[start + 1..end]
    if not (inside.is_empty() or pulses.is_smooth(reel, from, after.first, pace)) {
      found.push(Burst { from, to: after.first, is_wild: is_wild(reel, inside) })
    }

    start = end
  }

  found
}

// Whether a stretch is on the course that runs between two pictures, at about this pace.
fn is_on_course(reel: Reel, from: Int, stretch: Stretch, to: Int, pace: F64) -> Bool {
  index = stretch.first
  (frames, distance) = (F64(duration(reel.pictures, from, index)), reel.distance(from, index))

  // A lone picture may be garbled, and have the right light by chance.
  is_intact = stretch.last > index
    or is_same(reel, from, index)
    or 2.0 * distance < reel.distance(index - 1, index)
    or (reel.leaps_one_way(index - 1, index) and reel.leaps_one_way(index, index + 1))
  expected = reel.gain(from, to) * frames / F64(duration(reel.pictures, from, to))
  is_intact
    and (reel.gain(from, index) - expected).abs() <= reel.tolerance()
    and distance <= reel.tolerance() + leap_ratio * pace * frames
}

// It isn't if these stretches mostly last, or are one look with a flash or two in it.
fn is_wild(reel: Reel, inside: [Stretch]) -> Bool {
  longest = inside.max_by(stretch => stretch.frames) else panic("a burst has a picture")
  lasting = inside.filter(stretch => stretch.frames >= shortest_look)
  alike = inside.filter(stretch => is_same(reel, stretch.first, longest.first))
  2 * frames_in(lasting) <= frames_in(inside) and 5 * frames_in(alike) < 4 * frames_in(inside)
}
