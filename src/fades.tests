// Draws a set that fades to black, or up from it.
import random
import ./footage { Frame }
import ./grids { Grid }
import ./scenes { Percent, faults_in }

// A renderer that fades the scene's light evenly gives the `gamma` curve.
type Curve = even | eased | squared | gamma

table brightness(curve: Curve, share: F64) -> F64 {
  :even    | _ => share
  :eased   | _ => share * share * (3.0 - 2.0 * share)
  :squared | _ => share * share
  :gamma   | _ => share.pow(1.0 / 2.2)
}

type Length = Int where 6 <= it <= 24

// The fade takes `lit` frames, and reaches black on a frame or between two.
data Fade { curve: Curve, lit: Length, black: Length, phase: Percent, seed: u64, is_up: Bool }

fn Fade.frames(self) -> List<Frame> {
  var rng = random.new(@seed)
  set = List.filled_by(20, _ => F64(rng.between(60, 200)))
  end = F64(@lit) - F64(@phase) / 101.0
  List.filled_by(@lit + @black, number => {
    share = max(1.0 - F64(@place(number)) / end, 0.0)
    tiles = set.map(value => u8((value * brightness(@curve, share) + 0.5).to_int_clamped(0, 255)))
    Frame { number, grid: Grid { width: 5, tiles } }
  })
}

// Turns a frame's number into how far it is from the lit end, or back again.
fn Fade.place(self, number: Int) -> Int {
  if @is_up { @lit + @black - 1 - number } else { number }
}

test "a fade is no fault, whatever its curve" (fade: Fade) {
  expect faults_in(fade.frames()) == Map()
}

test "a fade may come straight back up from one black frame" (fade: Fade) {
  down = Fade { ..fade, is_up: false }.frames()
  var frames = down[..fade.lit + 1] + down[..fade.lit].reversed()
  for number, edit frame in frames { frame.number = number }
  expect faults_in(frames) == Map()
}
