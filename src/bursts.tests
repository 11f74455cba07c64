import ./footage { Thresholds }
import ./kit/sketches { footage_of }

const calm = "100 101 100 101 100 101 100 101"

// Each burst's frames, with a tilde if it's wild.
fn bursts_in(sketch: Str) -> Text {
  pictures = footage_of(sketch).pictures
  find(pictures, Thresholds {})
    .map(burst => {
      (first, last) = (pictures[burst.from + 1].first(), pictures[burst.to - 1].last())
      "{first}-{last}" + if burst.is_wild { "~" } else { "" }
    })
    .join(" ")
}

test bursts_in {
  "{calm} 140 180 220 {calm}"                  => "9-11~"
  "{calm} 160 161 160 {calm}"                  => "9-11"
  "{calm} 170 40 190 {calm}"                   => "9-11~"
  "{calm} 140 180 220 100 170 130 {calm}"      => "9-11~ 13-14~"
  "{calm} 140 180 220 180 140 {calm}"          => ""
  "{calm} 140 180 220 150 151 150 151 150 151" => ""
  "{calm} 140 180 220"                         => ""
}

test "the course may be a fade" {
  expect bursts_in("60 65 70 75 80 85 90 95 150 190 230 150 200 125 130 135 140") == "9-13~"
}

test "the calm frames between two bursts are no burst themselves" {
  expect bursts_in("{calm} 160 161 160 161 100 101 100 101 160 161 160 161 {calm}") == "9-12 17-20"
}
