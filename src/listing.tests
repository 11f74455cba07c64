const start = "shot a 1-9\nframe a 1 m 1 2027-01-08T01:00:00Z 1,2\n"

fn read(text: Str) -> Listing {
  var listing = Listing.new()
  for line in text.lines() { listing.add_line(line) }
  listing
}

test "reads every kind of line" {
  listing = read("""
    # The night of the 7th.
    shot dock 0101-0110 since 1970-01-01T00:00:05Z step 3 version v007

    cut\tdock  105  # The reverse angle.
    hold dock 102-104
    frame dock 101 node#1 6 1970-01-01T01:00:09+01:00 1,2/3,4
    approve dock 101-103 1970-01-01T00:00:20Z
    reject dock 102 1970-01-01T00:00:10Z
    shot title 5
    """)
  grid = Grid { width: 2, tiles: [1, 2, 3, 4] }
  finished = Moment.from_seconds(9)
  dock = Shot {
    name: "dock",
    span: Span { first: 101, last: 110 },
    step: 3,
    version: 7,
    since: Moment.from_seconds(5),
    cuts: [105],
    holds: [Span { first: 102, last: 104 }],
    marks: [
      Mark {
        ruling: :approve,
        span: Span { first: 101, last: 103 },
        time: Moment.from_seconds(20),
      },
      Mark { ruling: :reject, span: Span { first: 102, last: 102 }, time: Moment.from_seconds(10) },
    ],
    renders: [Render { number: 101, machine: "node#1", version: 6, finished, grid }],
  }

  expect listing.shots.values() == [dock, Shot { name: "title", span: Span { first: 5, last: 5 } }]
}

expect read(start + "shot b\u{1b}[2J 1-2") fails :not_text
expect read(start + "fram a 2") fails :unknown_line

expect read(
  start + each("shot b", "shot b 1-2 version", "shot b 1-2 version 1 version 2")
) fails :bad_shot

expect read(
  start + "shot b 1-2 " + each("step", "step 1 step 1", "step 2 version 1 step 3")
) fails :bad_shot

expect read(
  start + "shot b 1-2 step " + each("0", "-1", "+2", "1.5", "v2", "2147483648")
) fails :bad_step

expect read("shot b 1-2 step 2147483647").shots["b"].step == 2_147_483_647

expect read(start + each("cut a", "cut a 2 3")) fails :bad_cut
expect read(start + "hold a") fails :bad_hold
expect read(start + "frame a 2 m 1 2027-01-08T01:00:00Z") fails :bad_frame

expect read(
  start + each("shot b 1-2147483648", "shot b -1-2", "shot b 1-", "cut a x")
) fails :bad_number

expect read(start + "shot b 2-1") fails :backward_span
expect read(start + "shot b 1-2 version 1.5") fails :bad_version
expect read(start + "frame a 2 m 1 2027-01-08T01:00:00 1,2") fails :bad_time
expect read(start + "frame a 2 m 1 2027-01-08T01:00:00Z 1,256") fails :bad_grid
expect read(start + "shot a 1-9") fails :repeated_shot

expect read(
  start + each("cut b 2", "hold b 2-3", "frame b 2 m 1 2027-01-08T01:00:00Z 1,2")
) fails :unknown_shot

expect read(
  start + each("cut a 10", "hold a 0-3", "frame a 10 m 1 2027-01-08T01:00:00Z 1,2")
) fails :outside_shot

expect read(start + "frame a 2 m 1 2027-01-08T01:00:00Z 1/2") fails :other_shape

test "a wrong mark is refused" {
  mark = start + each("approve", "reject")
  expect read(mark + each(" a 2", " a 2 2027-01-08T09:00:00Z x")) fails :bad_mark
  expect read(mark + " b 2 2027-01-08T09:00:00Z") fails :unknown_shot
  expect read(mark + " a 9-10 2027-01-08T09:00:00Z") fails :outside_shot
  expect read(mark + " a 3-2 2027-01-08T09:00:00Z") fails :backward_span
  expect read(mark + " a 2 09:00") fails :bad_time
}

test "distrust may stand anywhere, and be given again" {
  line = "distrust elm 1970-01-01T01:00:05+01:00 1970-01-01T00:00:05Z\n"
  period = Period { start: Moment.from_seconds(5), end: Moment.from_seconds(5) }
  expect read(line + start + line).distrust["elm"] == [period, period]
}

expect read("distrust elm 2027-01-08T01:00:00Z") fails :bad_distrust
expect read("distrust elm 2027-01-08T01:00:00Z now") fails :bad_time
expect read("distrust elm 2027-01-08T01:00:01Z 2027-01-08T01:00:00Z") fails :backward_period
