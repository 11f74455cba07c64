// Splits a shot at its cuts. A cut's number is that of the first frame after it.
import ./pictures { Frame }
import ./spans { FrameNumber }

pub spec fn has_no_cut(frames: [Frame], cuts: [FrameNumber]) -> Bool {
  every cut in cuts {
    every a in frames {
      every b in frames { (a.number < cut) == (b.number < cut) }
    }
  }
}

pub spec fn are_in_order(frames: [Frame]) -> Bool {
  every j in 0..frames.size {
    every i in 0..j { frames[i].number < frames[j].number }
  }
}

pub spec fn is_same_clip(one: Int, other: Int, cuts: [FrameNumber]) -> Bool {
  every cut in cuts { (one < cut) == (other < cut) }
}

// Each frame is in just one clip, with all the frames that no cut parts from it. The cuts needn't
// be in order.
pub fn split(frames: [Frame], cuts: [FrameNumber]) -> List<[Frame]> {
  from frames
  proved require are_in_order(frames)
  claim every frame in frames {
    any clip in result { clip.has(frame) }
  }

  claim every clip in result { has_no_cut(clip, cuts) }
  claim every clip in result {
    every frame in clip {
      clip == frames.filter(other => is_same_clip(frame.number, other.number, cuts))
    }
  }

  claim every j in 0..result.size {
    every i in 0..j {
      every a in result[i] {
        every b in result[j] { a.number != b.number }
      }
    }
  }

  sorted_cuts = cuts.sorted()
  prove every frame in frames { sorted_cuts.is_partitioned(cut => cut <= frame.number) }
  prove every a in frames {
    every b in frames {
      (cuts_up_to(sorted_cuts, a.number) == cuts_up_to(sorted_cuts, b.number))
        == is_same_clip(a.number, b.number, cuts)
    }
  }

  proof runs_are_groups(frames, frame => cuts_up_to(sorted_cuts, frame.number))
  prove every frame in frames {
    frames.filter(
      other => cuts_up_to(sorted_cuts, other.number) == cuts_up_to(sorted_cuts, frame.number)
    ) == frames.filter(other => is_same_clip(frame.number, other.number, cuts))
  } by {
    filter_same(
      frames,
      other => cuts_up_to(sorted_cuts, other.number) == cuts_up_to(sorted_cuts, frame.number),
      other => is_same_clip(frame.number, other.number, cuts),
    )
  }

  frames.chunks_by(frame => cuts_up_to(sorted_cuts, frame.number))
}

fn cuts_up_to(sorted_cuts: [FrameNumber], number: FrameNumber) -> Int {
  sorted_cuts.partition_point(cut => cut <= number)
}

// If the keys never fall, each run of equal keys has all the items with its key.
proof fn runs_are_groups(items: [Frame], key: fn(Frame) -> Int) {
  require every j in 0..items.size {
    every i in 0..j { key(items[i]) <= key(items[j]) }
  }

  decreases items.size
  claim every item in items {
    any run in items.chunks_by(key) { run.has(item) }
  }

  claim every run in items.chunks_by(key) {
    every item in run {
      items.has(item) and identical(run, items.filter(other => key(other) == key(item)))
    }
  }

  claim every j in 0..items.chunks_by(key).size {
    every i in 0..j {
      every a in items.chunks_by(key)[i] {
        every b in items.chunks_by(key)[j] { key(a) < key(b) }
      }
    }
  }

  if items.size == 0 { return }
  end = items.chunks_by(key)[0].size
  (run, rest) = (items[..end], items[end..])
  prove identical(items.chunks_by(key), [run] + rest.chunks_by(key))
  prove identical(items, run + rest)
  prove every item in run { key(item) == key(items[0]) }
  prove every item in rest { key(item) > key(items[0]) }
  runs_are_groups(rest, key)
  prove every item in run {
    identical(run, items.filter(other => key(other) == key(item)))
  } by {
    filter_join(run, rest, other => key(other) == key(item))
    filter_all(run, other => key(other) == key(item))
    filter_none(rest, other => key(other) == key(item))
  }

  prove every item in rest {
    identical(
      rest.filter(other => key(other) == key(item)),
      items.filter(other => key(other) == key(item)),
    )
  } by {
    filter_join(run, rest, other => key(other) == key(item))
    filter_none(run, other => key(other) == key(item))
  }
}
