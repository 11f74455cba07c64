fn left_of(first: FrameNumber, last: FrameNumber, numbers: [FrameNumber]) -> Text {
  all_except(Span { first, last }, numbers).map(span => span.label()).join(",")
}

expect left_of(1, 9, []) == "1-9"
expect left_of(1, 9, [5, 1, 3, 3, 40, 0]) == "2,4,6-9"
expect left_of(1, 2, [1, 2]) == ""
expect left_of(0, 2_147_483_647, [7, 2_147_483_647]) == "0-6,8-2147483646"

fn steps_left_of(last: FrameNumber, step: Step, numbers: [FrameNumber]) -> Text {
  steps_except(Span { first: 1, last }, step, numbers).map(span => span.label()).join(",")
}

expect steps_left_of(9, 1, [5]) == "1-4,6-9"
expect steps_left_of(9, 2, []) == "1,3,5,7,9"
expect steps_left_of(12, 3, [7, 2, 1, 7, 40]) == "4,10"
expect steps_left_of(2_147_483_647, 2_147_483_646, []) == "1,2147483647"
expect steps_left_of(2_147_483_647, 2_147_483_647, []) == "1"
