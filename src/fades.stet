// Tells when a step to a darker picture is part of a fade.
import ./footage { Footage }

// Whether a tile keeps getting brighter on the way out from a picture where it's black, by the lit
// one next to that. One step could be chance, so this looks at two if the footage has them.
pub fn is_fading(footage: Footage, black: Int, lit: Int, tile: Int) -> Bool {
  if ends_fade(footage, black, lit) { return true }

  next = lit + (lit - black)
  beyond = next + (lit - black)
  rate = footage.change(black, lit, tile) / footage.gap(lit, black)
  footage.has(next)
    and 2 * footage.change(lit, next, tile) >= rate
    and (not footage.has(beyond) or 4 * footage.change(next, beyond, tile) >= rate)
}

// Whether the step to a much darker picture, from the one next to it, ends an even fade of the
// scene's light. Brightness goes with about the light's square root, so that step is the largest.
pub fn ends_fade(footage: Footage, dark: Int, lit: Int) -> Bool {
  next = lit + (lit - dark)
  beyond = next + (lit - dark)
  if not footage.has(beyond) or 2 * footage.totals[dark] >= footage.totals[lit] { return false }

  rate = light_rate(footage, lit, next)
  light_rate(footage, dark, lit) <= 1.25 * rate
    and light_rate(footage, next, beyond) >= 0.5 * rate
    and is_dimmer_all_over(footage, dark, lit, times: 2)
    and is_dimmer_all_over(footage, lit, next, times: 1)
}

fn light_rate(footage: Footage, from: Int, to: Int) -> F64 {
  (F64(footage.totals[to]).powi(2) - F64(footage.totals[from]).powi(2)) / F64(footage.gap(from, to))
}

// This allows for as much noise as black does.
pub fn is_dimmer_all_over(footage: Footage, index: Int, other: Int, times: Int) -> Bool {
  for tile, value in footage.pictures[index].grid.tiles {
    if times * (Int(value) - Int(footage.thresholds.black)) > footage.value(other, tile) {
      return false
    }
  }

  true
}
