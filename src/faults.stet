// What can be wrong with a frame that's listed.
import ./spans { Span }

pub type Fault =
  | clash  // Two different renders finished last, so either could be the one on disk.
  | leftover  // It finished before the shot's `since` time.
  | stale(wanted: u64)  // It was made from another version of the scene.
  | rejected(time: Moment)  // The crew said so, in a mark with this time.
  | distrusted  // Its machine wasn't trusted when it finished.
  | black_frame
  | black_tile(tile: Int)
  | frozen(original: Int)  // It repeats the frame with this number.
  | flicker(tile: Int)

// Something odd, where the pictures don't show that any one frame is wrong.
pub type Doubt =
  | jump(before: Int, after: Int)  // The picture changes between these frames, and stays changed.
  | still(Span)                    // One picture stands for a whole clip, or for long after a fade.
