import ./grids { Grid }

// Few values, so that renders often share a frame or a time.
type Small = Int where 0 <= it <= 2
data Entry { number: Small, machine: Small, version: Small, hour: Small }

fn at_hour(hour: Small) -> Moment { Moment.from_seconds(hour * 3600) }

fn Entry.render(self) -> Render {
  Render {
    number: @number,
    machine: "m{@machine}",
    version: u64(@version),
    finished: at_hour(@hour),
    grid: Grid { width: 1, tiles: [100] },
  }
}

fn last_of(entries: [Entry], number: Int) -> List<Entry> {
  entries.filter(
    entry => entry.number == number
      and entries.all(other => other.number != number or other.hour <= entry.hour)
  )
}

test "missing, stale and clashing frames match a simple model" (
  entries: List<Entry>,
  version: Small?,
  since: Small?,
) {
  redo = review(Shot {
    name: "a",
    span: Span { first: 0, last: 3 },
    version: version.map(number => u64(number)),
    since: since.map(hour => at_hour(hour)),
    renders: entries.map(entry => entry.render()),
  }).redo()

  on_disk = entries.filter(entry => last_of(entries, entry.number).has(entry))
  wanted = version else on_disk.map(entry => entry.version).max()
  for number in 0..=3 {
    last = last_of(entries, number)
    is_good = not last.is_empty()
      and last.all(
        entry => entry == last[0] and entry.version == wanted and entry.hour >= (since else 0)
      )
    expect redo.count(span => span.has(number)) == if is_good { 0 } else { 1 }
  }
}
