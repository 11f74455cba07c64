fn left_of(first: FrameNumber, last: FrameNumber, numbers: [FrameNumber]) -> Text {
  all_except(Span { first, last }, numbers).map(span => span.label()).join(",")
}

expect left_of(1, 9, []) == "1-9"
expect left_of(1, 9, [5, 1, 3, 3, 40, 0]) == "2,4,6-9"
expect left_of(1, 2, [1, 2]) == ""
expect left_of(0, 2_147_483_647, [7, 2_147_483_647]) == "0-6,8-2147483646"
