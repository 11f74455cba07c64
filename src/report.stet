// Words the reviews for the crew.
import unicode
import ./faults { Doubt, Fault }
import ./machines { Suspect }
import ./review { Review }
import ./spans { Span }

fn name_of(fault: Fault) -> Str {
  match fault {
    :clash => "clashing"
    :leftover | :stale(_) => "stale"
    :black_frame | :black_tile(_) => "black"
    :frozen(_) => "frozen"
    :flicker(_) => "flicker"
  }
}

// Such as "black" or "2 missing, 1 stale".
fn reasons(review: Review, span: Span) -> Text {
  verdicts = review.verdicts_in(span)
  var counts = Map<Text, Int>()
  if verdicts.size < span.size() { counts["missing"] = span.size() - verdicts.size }
  for verdict in verdicts {
    if verdict.fault is some(fault) { counts.increment(name_of(fault)) }
  }

  counts.map((name, count) => if counts.size == 1 { name } else { "{count} {name}" }).join(", ")
}

pub fn summary(reviews: [Review]) -> Text {
  var rows = List<List<Text>>(), redo_count = 0
  for review in reviews {
    for span in review.redo() {
      rows.push(["  {review.name}", span.label(), reasons(review, span)])
      redo_count += span.size()
    }
  }

  total = reviews.sum(review => review.span.size()).with_noun("frame")
  if rows.is_empty() { return "Checked {total}. Nothing to redo.\n" }
  "Redo {redo_count.with_commas()} of {total}:\n" + unicode.format_table(rows, [])
}

fn evidence(suspect: Suspect) -> Text {
  shots = suspect.comparisons
  own = share(shots.sum(shot => shot.own.faults), shots.sum(shot => shot.own.frames))
  others = share(shots.sum(shot => shot.others.faults), shots.sum(shot => shot.others.frames))
  "{own} faulty, against {others} by the others on {shots.size.with_noun("shared shot")}"
}

fn share(part: Int, whole: Int) -> Text { "{part.with_commas()} of {whole.with_commas()}" }

pub fn suspects(found: [Suspect]) -> Text {
  section("Suspect machines", found.map(suspect => ["  {suspect.machine}", evidence(suspect)]))
}

fn question(doubt: Doubt) -> Text {
  match doubt {
    :jump(before, after) => "a lasting change between frames {before} and {after}: is it a cut?"
    :still(span) => "one picture from frame {span.first} to {span.last}: is it a hold?"
  }
}

pub fn doubts(reviews: [Review]) -> Text {
  var rows = List<List<Text>>()
  for review in reviews {
    for doubt in review.doubts { rows.push(["  {review.name}", question(doubt)]) }
  }

  section("Worth a look", rows)
}

fn section(title: Str, rows: [List<Text>]) -> Text {
  if rows.is_empty() { "" } else { "\n{title}:\n" + unicode.format_table(rows, []) }
}
