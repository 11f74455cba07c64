// Damages drawn walks, drives and swings, and counts the frames that are misjudged. That bounds
// what the allowances for ground, freezes and turns let through, and what they fail to spare.
import random
import ./kit/checks { faults_in }
import ./kit/damage { bright_tiles, brighten, with_freeze }
import ./kit/scenes { Drive, Stage, Swing, Walk }
import ./pictures { Frame }

const clip_count = 100

type Subject = walk | drive | gray_drive | swing

fn film(subject: Subject, edit rng: random.Rng) -> List<Frame> {
  stage = Stage { paint: rng.between(90, 225), is_mirrored: rng.below(2) == 0 }
  [a, b, c, d] = List.filled_by(4, _ => rng.between(0, 100)) else panic("there are four")
  match subject {
    :walk => Walk { stage, speed: a, stride: b, phase: c, leg: d }.frames()
    :drive => Drive { stage, speed: a, length: b, phase: c }.frames(ground: 0)
    :gray_drive => Drive { stage, speed: a, length: b, phase: c }.frames(ground: 30)
    :swing => Swing { stage, reach: a, width: b, middle: c, is_gray: false }.frames(
      turn: 4 + d % 12,
      count: 22,
    )
  }
}

// A dropout is a tile that stays black for two to five frames. A flash brightens the whole picture.
type Damage =
  | nothing
  | hole
  | dropout
  | flash
  | freeze
  | long_freeze
  | hole_after_freeze
  | dropout_after_freeze

// Blackens a tile that's bright throughout these frames and the two beside them, if there's one.
fn drop_tile(edit frames: List<Frame>, first: Int, length: Int, edit rng: random.Rng) {
  tile = rng.choice(bright_tiles(frames[first - 1..=first + length])) else return
  for edit frame in frames[first..first + length] { frame.grid.tiles[tile] = 0 }
}

fn damaged(take frames: List<Frame>, damage: Damage, edit rng: random.Rng) -> List<Frame> {
  length = if damage is :dropout | :long_freeze | :dropout_after_freeze {
    rng.between(2, 5)
  } else {
    1
  }

  first = rng.between(2, frames.size - 1 - length)
  if damage is :hole_after_freeze | :dropout_after_freeze {
    frames = with_freeze(frames, first - 1, 1)
  }

  match damage {
    :nothing => {}
    :freeze | :long_freeze => frames = with_freeze(frames, first, length)
    :flash => for edit value in frames[first].grid.tiles { brighten(edit value, 60) }
    :hole | :dropout | :hole_after_freeze | :dropout_after_freeze =>
      drop_tile(edit frames, first, length, edit rng)
  }

  frames
}

// How many frames are faulty, how many of those are missed, and how many good ones are redone.
fn score(subject: Subject, damage: Damage) -> (Int, Int, Int) {
  var rng = random.new(1), faulty = 0, missed = 0, blamed = 0
  for _ in 0..clip_count {
    clean = film(subject, edit rng)
    frames = damaged(clean, damage, edit rng)
    faults = faults_in(frames)
    for number, frame in frames {
      is_faulty = frame != clean[number]
      if is_faulty { faulty += 1 }
      if is_faulty and not faults.has(number) { missed += 1 }
      if not is_faulty and faults.has(number) { blamed += 1 }
    }
  }

  (faulty, missed, blamed)
}

// These are today's counts: (faulty, missed, blamed). Lower one when it improves. If one rises, the
// checks have got worse.
test score {
  :walk, :nothing                    => (0, 0, 2)
  :walk, :hole                       => (100, 1, 1)
  :walk, :dropout                    => (335, 134, 17)
  :walk, :flash                      => (100, 0, 4)
  :walk, :freeze                     => (100, 0, 1)
  :walk, :long_freeze                => (349, 0, 1)
  :walk, :hole_after_freeze          => (200, 3, 1)
  :walk, :dropout_after_freeze       => (425, 137, 17)
  :drive, :nothing                   => (0, 0, 0)
  :drive, :hole                      => (78, 0, 0)
  :drive, :dropout                   => (121, 62, 5)
  :drive, :flash                     => (100, 0, 47)
  :drive, :freeze                    => (85, 3, 0)
  :drive, :long_freeze               => (334, 58, 29)
  :drive, :hole_after_freeze         => (154, 4, 0)
  :drive, :dropout_after_freeze      => (209, 71, 8)
  :gray_drive, :nothing              => (0, 0, 0)
  :gray_drive, :hole                 => (78, 0, 0)
  :gray_drive, :dropout              => (173, 41, 5)
  :gray_drive, :flash                => (100, 0, 0)
  :gray_drive, :freeze               => (85, 2, 3)
  :gray_drive, :long_freeze          => (334, 73, 9)
  :gray_drive, :hole_after_freeze    => (164, 1, 0)
  :gray_drive, :dropout_after_freeze => (209, 48, 15)
  :swing, :nothing                   => (0, 0, 0)
  :swing, :hole                      => (100, 1, 2)
  :swing, :dropout                   => (322, 0, 0)
  :swing, :flash                     => (100, 0, 0)
  :swing, :freeze                    => (95, 0, 4)
  :swing, :long_freeze               => (336, 2, 32)
  :swing, :hole_after_freeze         => (196, 6, 8)
  :swing, :dropout_after_freeze      => (396, 8, 10)
}
