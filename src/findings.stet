// What the picture checks have found, and how the findings of two checks are put together.
import ./faults { Doubt, Fault }
import ./pictures { Picture }

// The faults are by frame number.
pub data Findings { faults: Map<Int, Fault> = Map(), doubts: List<Doubt> = [] }

pub fn Findings.is_empty(self) -> Bool { @faults.is_empty() and @doubts.is_empty() }

// Gives the fault to each frame that shows this picture.
pub fn Findings.add(edit self, picture: Picture, fault: Fault) {
  for number in picture.numbers { @faults[number] = fault }
}

// All that either check found. If both found a fault in a frame, this one's wins.
pub fn Findings.then(take self, later: Findings) -> Findings {
  for number, fault in later.faults { _ = @faults.get_or_insert(number, fault) }
  @doubts.extend(later.doubts)
  self
}

// Only what both checks found. This one says what the fault is.
pub fn Findings.also_in(take self, other: Findings) -> Findings {
  @faults.retain((number, _) => other.faults.has(number))
  @doubts.retain(doubt => other.doubts.has(doubt))
  self
}
