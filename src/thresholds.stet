// The numbers that several of the picture checks go by.
//
// A tile is black up to `Thresholds.black`, and is lit if it's anything more. A picture is black if
// all its tiles are, and otherwise lit. Two stronger words are defined below: a bright tile, and a
// visible picture.

// A tile is bright from this value up, whatever the thresholds. Black in its place may be a hole.
pub const bright = 50

// A flash lasts at most this many frames. Whatever lasts longer may be a look that's meant.
pub const longest_flash = 3

// Flicker lasts at most this many frames at a clip's end, where it makes one sudden change. Inside
// a clip it makes two, and may last about twice as long. A longer change is only worth a look.
pub const longest_flicker_at_end = 24
pub const longest_flicker = 2 * longest_flicker_at_end + 1

pub type Speed = Int where 1 <= it <= 255

pub data Thresholds {
  tolerance: u8 = 12,  // A change up to this size is never sudden.
  black: u8 = 4,       // A tile is black up to this brightness.
  speed: Speed = 1,    // Things cross at most this many tiles in a frame.
}

// A picture is visible if it has a tile above this, so that a drop to black is more than noise.
pub fn Thresholds.visible_above(self) -> Int { Int(@black) + Int(@tolerance) }

// The change that needs no explanation across a gap of this many frames. A drift that's too slow to
// be seen adds up meanwhile.
pub fn Thresholds.leeway(self, gap: Int) -> Int { Int(@tolerance) + gap - 1 }

// How many tiles something could cross in this many frames.
pub fn Thresholds.reach(self, frames: Int) -> Int { @speed * frames }
