// Draws a set that fades to black, or up from it.
import random
import ./grids { Grid }
import ./kit/checks { expect_each_redone_alone, faults_in }
import ./kit/scenes { Percent }
import ./pictures { Frame }

// A renderer that fades the scene's light evenly gives the `gamma` curve.
type Curve = even | eased | squared | gamma

table brightness(curve: Curve, share: F64) -> F64 {
  :even    | _ => share
  :eased   | _ => share * share * (3.0 - 2.0 * share)
  :squared | _ => share * share
  :gamma   | _ => share.pow(1.0 / 2.2)
}

type Length = Int where 6 <= it <= 24

// The fade takes `lit` frames, and reaches black on a frame or between two.
data Fade { curve: Curve, lit: Length, black: Length, phase: Percent, seed: u64, is_up: Bool }

fn Fade.frames(self) -> List<Frame> {
  var rng = random.new(@seed)
  set = List.filled_by(20, _ => F64(rng.between(60, 200)))
  end = F64(@lit) - F64(@phase) / 101.0
  List.filled_by(@lit + @black, number => {
    share = max(1.0 - F64(@place(number)) / end, 0.0)
    tiles = set.map(value => u8((value * brightness(@curve, share) + 0.5).to_int_clamped(0, 255)))
    Frame { number, grid: Grid { width: 5, tiles } }
  })
}

// Turns a frame's number into how far it is from the lit end, or back again.
fn Fade.place(self, number: Int) -> Int {
  if @is_up { @lit + @black - 1 - number } else { number }
}

test "a fade is no fault, whatever its curve" (fade: Fade) {
  expect faults_in(fade.frames()) == Map()
}

test "a fade may come straight back up from one black frame" (fade: Fade) {
  down = Fade { ..fade, is_up: false }.frames()
  var frames = down[..fade.lit + 1] + down[..fade.lit].reversed()
  for number, edit frame in frames { frame.number = number }
  expect faults_in(frames) == Map()
}

test "one black frame is redone alone, wherever it is in a fade" (fade: Fade) {
  expect_each_redone_alone(fade.frames())
}

test "a fade may come back up from one black frame at another pace" (down: Fade, up: Fade) {
  rise = Fade { ..up, is_up: true, seed: down.seed }.frames()[up.black..]
  var frames = Fade { ..down, is_up: false }.frames()[..down.lit + 1] + rise
  for number, edit frame in frames { frame.number = number }
  expect faults_in(frames) == Map()
}

type Glare = Int where 20 <= it <= 255

test "a flash among black frames that are meant is redone alone" (
  fade: Fade,
  start: Percent,
  glare: Glare,
  only_tile: Percent?,
) {
  var frames = fade.frames()
  wait = 2 + start % (fade.black - 2)  // A single black frame before it could be the fault instead.
  number = fade.place(fade.lit + wait)
  for tile, edit value in frames[number].grid.tiles {
    if tile == (only_tile else tile) % 20 { value = u8(glare) }
  }

  faults = faults_in(frames)
  expect faults.keys().filter(other => other != number) == []

  // A faint flash can pass for motion near the fade, or for the end of a freeze in the last frame.
  if 3 < wait < fade.black - 1 { expect faults.get(number) is some(:flicker(_)) }
}
