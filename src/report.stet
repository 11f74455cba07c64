// Words the reviews for the crew.
import time
import unicode
import ./faults { Doubt, Fault }
import ./grids { Grid }
import ./listing { Render }
import ./machines { Comparison, Suspect }
import ./review { Review }
import ./spans { Span }

fn name_of(fault: Fault) -> Str {
  match fault {
    :clash => "clashing"
    :leftover | :stale(_) => "stale"
    :rejected(_) => "rejected"
    :distrusted => "distrusted"
    :black_frame | :black_tile(_) => "black"
    :frozen(_) => "frozen"
    :flicker(_) => "flicker"
  }
}

// Such as "black" or "2 missing, 1 stale".
fn reasons(review: Review, span: Span) -> Text {
  verdicts = review.verdicts_in(span)
  var counts = Map<Text, Int>()
  if verdicts.size < span.size() { counts["missing"] = span.size() - verdicts.size }
  for verdict in verdicts {
    if verdict.fault is some(fault) { counts.increment(name_of(fault)) }
  }

  counts.map((name, count) => if counts.size == 1 { name } else { "{count} {name}" }).join(", ")
}

spec fn frames_in(spans: [Span]) -> Int { spans.sum(span => span.last - span.first + 1) }

// Each span with its shot's name, as the first two cells of a row.
spec fn cells_of(name: Text, spans: [Span]) -> [[[u8]]] {
  spans.map(span => ["  " + name.bytes, span.spelling()])
}

spec fn first_cells(rows: [List<Text>]) -> [[[u8]]] {
  rows.map(row => row.first_items(2).map(cell => cell.bytes))
}

pub fn summary(reviews: [Review]) -> Text {
  spec listed = reviews.flat_map(review => cells_of(review.name, review.redo()))
  spec count = reviews.sum(review => frames_in(review.redo()))
  spec all = reviews.sum(review => review.span.size_by(review.step))
  spec checked = decimal_with_commas(all) + if all == 1 { " frame" } else { " frames" }
  claim if listed.is_empty() { result == "Checked " + checked + ". Nothing to redo.\n" }

  // There's a row for each range to redo, and the heading counts their frames. The reasons and the
  // table's layout are only tested.
  claim if not listed.is_empty() {
    any unicode.format_table(rows, _) returned lines {
      first_cells(rows) == listed
        and result == "Redo " + decimal_with_commas(count) + " of " + checked + ":\n" + lines.bytes
    }
  }

  var rows = List<List<Text>>(), redo_count = 0
  for at, review in reviews {
    invariant first_cells(rows) == reviews[..at].flat_map(done => cells_of(done.name, done.redo()))
    invariant redo_count == reviews[..at].sum(done => frames_in(done.redo()))

    spans = review.redo()
    spec earlier = first_cells(rows)
    spec counted = redo_count
    for place, span in spans {
      invariant first_cells(rows) == earlier + cells_of(review.name, spans[..place])
      invariant redo_count == counted + frames_in(spans[..place])

      rows.push(["  {review.name}", span.label(), reasons(review, span)])
      redo_count += span.size()
    }
  }

  total = reviews.sum(review => review.span.size_by(review.step)).with_noun("frame")
  if rows.is_empty() { return "Checked {total}. Nothing to redo.\n" }
  "Redo {redo_count.with_commas()} of {total}:\n" + unicode.format_table(rows, [])
}

spec fn queue_line(name: Text, spans: [Span]) -> [u8] {
  if spans.is_empty() { return "" }
  name.bytes + " " + spans.map(span => span.spelling()).join(",") + "\n"
}

// One line for each shot with work to do, in the form that a render queue takes.
pub fn ranges(reviews: [Review]) -> Text {
  claim result == reviews.flat_map(review => queue_line(review.name, review.redo()))

  var text = ""
  for review in reviews {
    labels = review.redo().map(span => span.label())
    if not labels.is_empty() { text.add("{review.name} {labels.join(",")}\n") }
  }

  text
}

fn place_of(grid: Grid, tile: Int) -> Text {
  (column, row) = grid.position(tile)
  "column {column + 1}, row {row + 1}"
}

fn explain(render: Render, fault: Fault) -> Text {
  match fault {
    :clash => "a different render finished at the same time"
    :leftover => "finished before the shot's since time"
    :stale(wanted) => "made from version {render.version}, not {wanted}"
    :rejected(looked) => "rejected at {time.Timestamp.of(looked)}"
    :distrusted => "made by a distrusted machine"
    :black_frame => "black all over"
    :black_tile(tile) => "black at {place_of(render.grid, tile)}"
    :frozen(original) => "repeats frame {original}"
    :flicker(tile) => "flickers at {place_of(render.grid, tile)}"
  }
}

pub fn faulty_frames(reviews: [Review]) -> Text {
  var rows = List<List<Text>>()
  for review in reviews {
    for verdict in review.verdicts {
      some(fault) = verdict.fault else continue
      render = verdict.render
      rows.push([
        "  {review.name}",
        "{render.number}",
        render.machine,
        "{time.Timestamp.of(render.finished)}",
        explain(render, fault),
      ])
    }
  }

  section("Faulty frames", rows)
}

fn evidence(shots: [Comparison]) -> Text {
  own = share(shots.sum(shot => shot.own.faults), shots.sum(shot => shot.own.frames))
  others = share(shots.sum(shot => shot.others.faults), shots.sum(shot => shot.others.frames))
  "{own} faulty, against {others} by the others"
}

fn share(part: Int, whole: Int) -> Text { "{part.with_commas()} of {whole.with_commas()}" }

pub fn suspects(found: [Suspect], shows_each_shot: Bool) -> Text {
  var rows = List<List<Text>>()
  for suspect in found {
    shots = suspect.comparisons
    rows.push(["  {suspect.machine}", "{evidence(shots)} on {shots.size.with_noun("shared shot")}"])
    if not shows_each_shot { continue }
    for shot in shots { rows.push(["", "  {shot.shot}: {evidence([shot])}"]) }
  }

  section("Suspect machines", rows)
}

fn question(doubt: Doubt) -> Text {
  match doubt {
    :jump(before, after) => "a lasting change between frames {before} and {after}: is it a cut?"
    :still(span) => "one picture from frame {span.first} to {span.last}: is it a hold?"
  }
}

pub fn doubts(reviews: [Review]) -> Text {
  var rows = List<List<Text>>()
  for review in reviews {
    for doubt in review.doubts { rows.push(["  {review.name}", question(doubt)]) }
  }

  section("Worth a look", rows)
}

fn section(title: Str, rows: [List<Text>]) -> Text {
  if rows.is_empty() { "" } else { "\n{title}:\n" + unicode.format_table(rows, []) }
}
