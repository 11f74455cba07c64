// Reads the night's listing. README.md describes its format.
import time
import ./grids { Grid }
import ./spans { FrameNumber, Span, Step }

// One frame, as one machine made it. A frame that was made twice has two of these.
pub data Render { number: FrameNumber, machine: Text, version: u64, finished: Moment, grid: Grid }

pub type Ruling = approve | reject

// What the crew made of some frames, when they looked at them.
pub data Mark { ruling: Ruling, span: Span, time: Moment }

pub data Shot {
  name: Text,
  span: Span,
  step: Step = 1,
  version: u64? = none,
  since: Moment? = none,
  cuts: List<FrameNumber> = [],  // Each is the first frame after a cut.
  holds: List<Span> = [],
  marks: List<Mark> = [],
  renders: List<Render> = [],
}

// Both ends are included.
pub data Period { start: Moment, end: Moment } where start <= end

// When each machine isn't trusted, by its name.
pub type Distrust = Map<Text, List<Period>>

pub type Listing { pub readonly shots: Map<Text, Shot>, pub readonly distrust: Distrust }

pub table Problem | message: Str {
  not_text        | "the line isn't plain UTF-8 text"
  lone_return     | "a line must end with LF or CR LF, and not with CR alone"
  unknown_line    | "a line must begin with shot, cut, hold, frame, approve, reject or distrust"
  bad_shot        | "expected: shot NAME FIRST-LAST [version N] [since TIME] [step N]"
  bad_cut         | "expected: cut SHOT FRAME"
  bad_hold        | "expected: hold SHOT FIRST-LAST"
  bad_frame       | "expected: frame SHOT FRAME MACHINE VERSION TIME GRID"
  bad_mark        | "expected: approve or reject, and then SHOT FIRST-LAST TIME"
  bad_distrust    | "expected: distrust MACHINE FROM TO"
  bad_number      | "a frame number must be from 0 to 2147483647"
  backward_span   | "the range ends before it begins"
  backward_period | "the period ends before it begins"
  bad_version     | "a version must be a whole number, such as 7 or v007"
  bad_step        | "a step must be a whole number from 1 to 2147483647"
  bad_time        | "a time must be written like 2027-01-08T03:15:00Z or 2027-01-08T04:15:00+01:00"
  bad_grid        | "a grid must be equal rows of numbers from 0 to 255, such as 10,20/30,40"
  repeated_shot   | "this shot was already declared"
  unknown_shot    | "no earlier shot line declares this shot"
  outside_shot    | "the frame is outside its shot's range"
  other_shape     | "the grid has a different shape from the shot's earlier ones"
}

pub fn Listing.new() -> Listing { Listing { shots: Map(), distrust: Map() } }

// How many shots, cuts, holds, marks, renders and periods of distrust the listing has.
spec fn Listing.entries(self) -> Int {
  @shots.values()
      .sum(shot => 1 + shot.cuts.size + shot.holds.size + shot.marks.size + shot.renders.size)
    + @distrust.values().sum(periods => periods.size)
}

spec fn is_blank_or_comment(line: [u8]) -> Bool {
  line.word_list().is_empty() or line.word_list()[0].starts_with("#")
}

pub fn Listing.add_line(edit self, line: [u8]) {
  // No line is skipped. Unless it's blank or a comment, it's refused or it adds an entry.
  claim if succeeds {
    @entries() == (old self).entries() + if is_blank_or_comment(line) { 0 } else { 1 }
  }

  text = line.utf8() else fail Problem.not_text
  if text.trim().has('\r') { fail Problem.lone_return }  // A comment would hide what follows.

  var words = List<Str>()
  for word in text.words() {
    invariant words + _rest.remaining() == line.word_list()

    if word.starts_with("#") { break }
    if word.has_controls() { fail Problem.not_text }
    words.push(word)
  }

  kind = words.first() else return
  match kind {
    "shot" => @add_shot(words[1..])
    "cut" => @add_cut(words[1..])
    "hold" => @add_hold(words[1..])
    "frame" => @add_render(words[1..])
    "approve" => @add_mark(:approve, words[1..])
    "reject" => @add_mark(:reject, words[1..])
    "distrust" => @add_distrust(words[1..])
    else => fail Problem.unknown_line
  }
}

fn Listing.add_shot(edit self, words: [Str]) {
  claim if succeeds { @entries() == (old self).entries() + 1 }

  [name, frames, ..] = words else fail Problem.bad_shot
  if @shots.has(name) { fail Problem.repeated_shot }

  var shot = Shot { name, span: parse_span(frames) }, has_step = false
  for setting in words[2..].chunks(2) {
    match setting {
      ["version", version] if shot.version is none => shot.version = parse_version(version)
      ["since", since] if shot.since is none => shot.since = parse_time(since)
      ["step", step] if not has_step => {
        shot.step = parse_step(step)
        has_step = true
      }
      else => fail Problem.bad_shot
    }
  }

  @shots[name] = shot
}

fn Listing.add_cut(edit self, words: [Str]) {
  claim if succeeds { @entries() == (old self).entries() + 1 }

  [name, number] = words else fail Problem.bad_cut
  edit shot = @shots.get(name) else fail Problem.unknown_shot
  shot.cuts.push(parse_number_in(shot.span, number))
}

fn Listing.add_hold(edit self, words: [Str]) {
  claim if succeeds { @entries() == (old self).entries() + 1 }

  [name, frames] = words else fail Problem.bad_hold
  edit shot = @shots.get(name) else fail Problem.unknown_shot
  shot.holds.push(parse_span_in(shot.span, frames))
}

fn Listing.add_mark(edit self, ruling: Ruling, words: [Str]) {
  claim if succeeds { @entries() == (old self).entries() + 1 }

  [name, frames, looked] = words else fail Problem.bad_mark
  edit shot = @shots.get(name) else fail Problem.unknown_shot
  shot.marks.push(Mark { ruling, span: parse_span_in(shot.span, frames), time: parse_time(looked) })
}

fn Listing.add_distrust(edit self, words: [Str]) {
  claim if succeeds { @entries() == (old self).entries() + 1 }

  [machine, from, to] = words else fail Problem.bad_distrust
  (start, end) = (parse_time(from), parse_time(to))
  if start > end { fail Problem.backward_period }
  @distrust.get_or_insert(machine, []).push(Period { start, end })
}

fn Listing.add_render(edit self, words: [Str]) {
  claim if succeeds { @entries() == (old self).entries() + 1 }

  [name, number, machine, version, finished, tiles] = words else fail Problem.bad_frame
  edit shot = @shots.get(name) else fail Problem.unknown_shot
  grid = grids.parse(tiles) else fail Problem.bad_grid
  if shot.renders.first() is some(first) and first.grid.shape() != grid.shape() {
    fail Problem.other_shape
  }

  shot.renders.push(Render {
    number: parse_number_in(shot.span, number),
    machine,
    version: parse_version(version),
    finished: parse_time(finished),
    grid,
  })
}

fn parse_number(text: Str) -> FrameNumber {
  number = text.parse_digits(10) else fail Problem.bad_number
  FrameNumber.of(number) else fail Problem.bad_number
}

fn parse_number_in(span: Span, text: Str) -> FrameNumber {
  number = parse_number(text)
  if not span.has(number) { fail Problem.outside_shot }
  number
}

fn parse_span(text: Str) -> Span {
  (start, end) = text.cut('-')
  first = parse_number(start)
  last = parse_number(end else start)
  if first > last { fail Problem.backward_span }
  Span { first, last }
}

fn parse_span_in(whole: Span, text: Str) -> Span {
  span = parse_span(text)
  if not (whole.has(span.first) and whole.has(span.last)) { fail Problem.outside_shot }
  span
}

fn parse_step(text: Str) -> Step {
  number = text.parse_digits(10) else fail Problem.bad_step
  Step.of(number) else fail Problem.bad_step
}

fn parse_version(text: Str) -> u64 { text.trim_prefix("v").to_u64() else fail Problem.bad_version }

fn parse_time(text: Str) -> Moment { time.parse(text) else fail Problem.bad_time }
