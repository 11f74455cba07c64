// Frame numbers, and ranges of them.

// Renderers keep a frame's number in a signed 32-bit integer.
pub type FrameNumber = Int where 0 <= it <= 2_147_483_647

// How far apart the frames are that a shot wants.
pub type Step = Int where 1 <= it <= 2_147_483_647

// Both ends are included.
pub data Span { first: FrameNumber, last: FrameNumber } where first <= last

pub fn Span.has(self, number: Int) -> Bool {
  claim result == (@first <= number and number <= @last)

  @first <= number <= @last
}

pub fn Span.size(self) -> Int { @last - @first + 1 }

// Whether a number is one of first, first + step and so on, as far as last.
pub fn Span.has_by(self, step: Step, number: Int) -> Bool {
  claim result == any steps: Int {
    steps >= 0 and number == @first + steps * step and number <= @last
  }

  @has(number) and (number - @first) % step == 0
}

// How many of those there are.
pub fn Span.size_by(self, step: Step) -> Int {
  claim result >= 1 and every steps: Int { (steps < result) == (@first + steps * step <= @last) }

  (@last - @first) / step + 1
}

pub spec fn Span.spelling(self) -> [u8] {
  signed_decimal(@first) + if @first < @last { "-" + signed_decimal(@last) } else { "" }
}

pub fn Span.label(self) -> Text {
  claim result == @spelling()

  if @first == @last { "{@first}" } else { "{@first}-{@last}" }
}

// The spans rise, and no two of them overlap or could be joined into one.
pub spec fn are_apart(spans: [Span]) -> Bool {
  every j in 0..spans.size {
    every i in 0..j { spans[i].last + 1 < spans[j].first }
  }
}

pub spec fn times_covered(spans: [Span], number: Int) -> Int {
  spans.count(span => span.first <= number <= span.last)
}

// Returns what's left of `whole` without `numbers`, which may be in any order. The work doesn't
// depend on the size of `whole`.
pub fn all_except(whole: Span, numbers: [FrameNumber]) -> List<Span> {
  claim every n: Int {
    times_covered(result, n) == if whole.has(n) and not numbers.any(it => it == n) { 1 } else { 0 }
  }

  claim are_apart(result)

  sorted = numbers.sorted()
  var spans = List<Span>(), next: Int = whole.first
  for at, number in sorted {
    invariant whole.first <= next <= whole.last + 1
    invariant every done in sorted[..at] { done < next or done > whole.last }
    invariant next == whole.first or (at > 0 and next <= sorted[at - 1] + 1)
    invariant every span in spans { span.last + 1 < next }
    invariant every n: Int {
      times_covered(spans, n)
        == if whole.first <= n < next and not sorted[..at].any(it => it == n) { 1 } else { 0 }
    }

    if number < next or number > whole.last { continue }
    if number > next { spans.push(Span { first: next, last: number - 1 }) }
    next = number + 1
  }

  if next <= whole.last { spans.push(Span { first: next, last: whole.last }) }
  spans
}

// Returns what's left of the numbers that `whole` has by `step`, without `numbers`. A span never
// runs across a skipped number, so with any step but 1, each has just one.
pub fn steps_except(whole: Span, step: Step, numbers: [FrameNumber]) -> List<Span> {
  claim every n: Int {
    times_covered(result, n)
      == if whole.has_by(step, n) and not numbers.any(it => it == n) { 1 } else { 0 }
  }

  claim are_apart(result)

  if step == 1 { return all_except(whole, numbers) }

  left_out = Set.of(numbers)
  var spans = List<Span>()
  for number in whole.first..whole.last + 1 by step {
    invariant (number - whole.first) % step == 0
    invariant every span in spans { span.last + 1 < number }
    invariant every n: Int {
      times_covered(spans, n)
        == if n < number and whole.has_by(step, n) and not left_out.has(n) { 1 } else { 0 }
    }

    if not left_out.has(number) { spans.push(Span { first: number, last: number }) }
  }

  spans
}
