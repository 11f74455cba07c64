import server/scenarios { run_command }
import ./grids { Grid }
import ./kit/listings { chunk, frame_lines }
import ./kit/tool { answer, redoing, with_tool }

// Few values, so that renders often share a frame or a time.
type Small = Int where 0 <= it <= 2
data Entry { number: Small, machine: Small, version: Small, hour: Small }

fn at_hour(hour: Small) -> Moment { Moment.from_seconds(hour * 3600) }

fn Entry.render(self) -> Render {
  Render {
    number: @number,
    machine: "m{@machine}",
    version: u64(@version),
    finished: at_hour(@hour),
    grid: Grid { width: 1, tiles: [100] },
  }
}

fn last_of(entries: [Entry], number: Int) -> List<Entry> {
  entries.filter(
    entry => entry.number == number
      and entries.all(other => other.number != number or other.hour <= entry.hour)
  )
}

fn review_of(entries: [Entry], version: Small?, since: Small?, step: Step = 1) -> Review {
  review(Shot {
    name: "a",
    span: Span { first: 0, last: 3 },
    step,
    version: version.map(number => u64(number)),
    since: since.map(hour => at_hour(hour)),
    renders: entries.map(entry => entry.render()),
  })
}

test "missing, stale and clashing frames match a simple model" (
  entries: List<Entry>,
  version: Small?,
  since: Small?,
) {
  (step, numbers) = each((1, [0, 1, 2, 3][..]), (2, [0, 2][..]), (3, [0, 3][..]), (4, [0][..]))
  redo = review_of(entries, version, since, step).redo()
  on_disk =
    entries.filter(entry => numbers.has(entry.number) and last_of(entries, entry.number).has(entry))
  tonight = on_disk.filter(entry => entry.hour >= (since else 0))
  wanted = version else tonight.map(entry => entry.version).max()
  for number in 0..=3 {
    last = last_of(entries, number)
    is_good = not last.is_empty()
      and last.all(
        entry => entry == last[0] and entry.version == wanted and entry.hour >= (since else 0)
      )
    expect redo.count(span => span.has(number))
      == if is_good or not numbers.has(number) { 0 } else { 1 }
  }
}

test "the version of a render from before `since` never changes another frame's verdict" (
  entries: List<Entry>,
  version: Small?,
  since: Small,
  other_version: Small,
) {
  before = review_of(entries, version, since).verdicts
  for at, entry in entries {
    if entry.hour >= since { continue }
    var changed = copy entries
    changed[at].version = other_version
    for place, verdict in review_of(changed, version, since).verdicts {
      expect verdict.render.number == entry.number or verdict == before[place]
    }
  }
}

test "after a rollback, a leftover of the newer version is redone alone" with scenarios {
  input = "shot back 1-12 since 2027-01-08T01:01:00Z\n"
    + frame_lines("back", chunk(1, 11), n => "{100 + n % 2},90/90,{90 + n % 3}", "elm")
    + "frame back 12 ash 8 2027-01-08T00:05:00Z 100,90/90,90\n"
  expect answer("", input) == redoing("Redo 1 of 12 frames:\n  back  12  stale\n")
}

test "the render that finished last counts, in any time zone, and a repeated line is no clash"
    with scenarios {
  lines = """
    # Last night
    shot dock 1-6 version v007  # the harbor
    frame dock 1 ash 7 2027-01-08T01:00:00Z 100,100/100,100
    frame dock 2 elm 7 2027-01-08T03:00:00+02:00 0,0/0,0
    frame dock 2 ash 7 2027-01-08T01:30:00Z 101,101/101,101
    frame dock 3 ash 7 2027-01-08T01:00:00Z 100,100/100,100
    frame dock 3 ash 7 2027-01-08T01:00:00Z 100,100/100,100
    frame dock 4 ash 7 2027-01-08T01:00:00Z 101,101/101,101
    frame dock 4 elm 7 2027-01-08T02:00:00+01:00 101,101/101,101
    frame dock 5 ash 8 2027-01-08T01:00:00Z 102,102/102,102
    frame dock 6 ash v7 2027-01-08T01:00:00Z 101,101/101,101

    """
  with_tool(files: [("night.txt", lines.replace("\n", "\r\n"))], () => {
    expect run_command("night.txt")
      == redoing("Redo 2 of 6 frames:\n  dock  4-5  1 clashing, 1 stale\n")
  })
}
