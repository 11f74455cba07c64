import ./kit/sketches { frames_of }

fn shift_in(sketch: Str, gap: Int) -> Shift? {
  frames = frames_of(sketch)
  find(frames[0].grid, frames[1].grid, gap, Thresholds {})
}

test shift_in {
  "80,80,80 80,93,93", 1  => Shift { sign: 1, tile: 1, lit: 3 }
  "80,80,80 80,93,93", 2  => none
  "80,80,80 40,120,40", 1 => Shift { sign: -1, tile: 0, lit: 3 }
  "80,80 40,120", 1       => none
  "0,80,80 90,0,40", 1    => Shift { sign: -1, tile: 2, lit: 1 }
  "0,0 90,90", 1          => none
}
