// Leaves out a clip's brief faults, which say nothing about their machine's setup. There are three
// kinds:
// - A black or frozen frame, which shows no picture of its own.
// - A lapse, which is a fault that comes and goes within a good chunk.
// - A flash, which is any other fault of a few frames.
import ./findings { Findings }
import ./footage { Footage }
import ./glare
import ./pictures { Frame }
import ./spans { Span }
import ./thresholds { Thresholds, longest_flash }

const longest_lapse = 24

pub type BriefFaults {
  thresholds: Thresholds,
  bursts: Map<Int, Span>,  // The wild burst that a frame is in, by the frame's number.
}

pub fn BriefFaults.new(clip: [Frame], found: Findings, thresholds: Thresholds) -> BriefFaults {
  frames = with_own_pictures(clip, found)
  footage = Footage(frames, thresholds)
  var bursts = Map<Int, Span>()
  for burst in footage.bursts.filter(it => it.is_wild) {
    (start, end) = footage.places_of(burst)
    for frame in frames[start..end] { bursts[frame.number] = span_of(frames[start..end]) }
  }

  BriefFaults { thresholds, bursts }
}

// What a run of frames is, if they're all good or all faulty.
type Kind = good | lapse | flash | lasting

pub fn BriefFaults.without_any(self, frames: [Frame], found: Findings) -> List<Frame> {
  @keep(frames, found, [:good, :lasting])
}

// What seems to be a flash may be a machine's whole chunk, and a good one at that. So those stay in
// until it's known which machine to doubt.
pub fn BriefFaults.without_all_but_flashes(self, frames: [Frame], found: Findings) -> List<Frame> {
  @keep(frames, found, [:good, :flash, :lasting])
}

// Some frames in a row that are all faulty, by their places in `frames`. `end` isn't included.
data Run {
  frames: [Frame],
  start: Int,
  end: Int,
  good_in_chunk: Int,  // How many good frames there are in the chunk that it begins in.
}

fn Run.own(self) -> [Frame] { @frames[@start..@end] }

fn BriefFaults.keep(self, given: [Frame], found: Findings, kinds: [Kind]) -> List<Frame> {
  frames = with_own_pictures(given, found)
  var good_in_chunk = List<Int>()
  for chunk in frames.chunks_by(frame => frame.machine[..]) {
    good_in_chunk.grow_by(chunk.size, chunk.count(frame => not found.faults.has(frame.number)))
  }

  var kept = List<Frame>(), end = 0
  for alike in frames.chunks_by(frame => found.faults.has(frame.number)) {
    start = end
    end += alike.size
    run = Run { frames, start, end, good_in_chunk: good_in_chunk[start] }
    kind = if found.faults.has(alike[0].number) { @kind_of(run) } else { Kind.good }
    if kinds.has(kind) { kept.extend(alike) }
  }

  kept
}

fn BriefFaults.kind_of(self, run: Run) -> Kind {
  if @is_part_of_long_burst(run) { return :lasting }
  if run.is_in_good_chunk() and @comes_and_goes(run) { return :lapse }
  if run.own().size <= longest_flash { :flash } else { :lasting }
}

// What stands out within a long burst is no fault of its own.
fn BriefFaults.is_part_of_long_burst(self, run: Run) -> Bool {
  burst = @bursts.get(run.own()[0].number) else return false
  burst != span_of(run.own()) and burst.size() > 2 * longest_flash
}

// A chunk is good if it has more good frames than a flash could account for.
fn Run.is_in_good_chunk(self) -> Bool {
  @good_in_chunk > longest_flash and @own().all(frame => frame.machine == @own()[0].machine)
}

// A run that outlasts a flash has to be seen to end as it began, or it may be a change of setup.
fn BriefFaults.comes_and_goes(self, run: Run) -> Bool {
  own = run.own()
  is_a_burst = @bursts.get(own[0].number) == span_of(own)
  own.size <= longest_flash
    or (own.size <= longest_lapse
      and (is_a_burst or glare.undoes(run.frames, run.end, run.start, @thresholds)))
}

// Leaves out the frames that are black or frozen.
fn with_own_pictures(frames: [Frame], found: Findings) -> List<Frame> {
  frames.filter(it => found.faults.get(it.number) is not some(:black_frame | :frozen(_)))
}

fn span_of(frames: [Frame]) -> Span {
  Span { first: frames[0].number, last: frames[frames.size - 1].number }
}
