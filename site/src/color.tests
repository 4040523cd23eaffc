import ./samples { orange, slate }

test "each blend gives the color that was worked out by hand" {
  expect Blend.all.map(blend => slate.over(orange, blend).hex()) == [
    "#3264c8",
    "#272700",
    "#d3a1c8",
    "#a74e00",
    "#fac8c8",
    "#326400",
    "#c864c8",
    "#9600c8",
  ]
}

test "a blend has nothing to act on over a clear backdrop" (blend: Blend) {
  expect slate.over(clear, blend) == slate
}

test "a color that fades to clear keeps its hue" {
  expect orange.toward(clear, 51) == Color { ..orange, alpha: 204 }
  expect orange.toward(slate, 51) == rgb(0xaa6428)
}

// The standard's formulas, in floating point, with each value from 0 to 1.
fn exact_blend(blend: Blend, below: F64, above: F64) -> F64 {
  match blend {
    :normal => above
    :multiply => below * above
    :screen => below + above - below * above
    :overlay if below <= 0.5 => 2.0 * below * above
    :overlay => 1.0 - 2.0 * (1.0 - below) * (1.0 - above)
    :add => min(below + above, 1.0)
    :darken => min(below, above)
    :lighten => max(below, above)
    :difference => (below - above).abs()
  }
}

fn unit(level: u8) -> F64 { F64(level) / 255.0 }

test "laying a color on another is within one level of the standard" (
  top: Color,
  backdrop: Color,
  blend: Blend,
) {
  if top.alpha == 0 { return }
  (top_alpha, back_alpha) = (unit(top.alpha), unit(backdrop.alpha))
  alpha = top_alpha + back_alpha * (1.0 - top_alpha)
  found = top.over(backdrop, blend)
  expect (F64(found.alpha) - 255.0 * alpha).abs() <= 0.501

  channels = [
    (top.red, backdrop.red, found.red),
    (top.green, backdrop.green, found.green),
    (top.blue, backdrop.blue, found.blue),
  ]
  for (above, below, level) in channels {
    blended = exact_blend(blend, unit(below), unit(above))
    source = (1.0 - back_alpha) * unit(above) + back_alpha * blended
    exact = (top_alpha * source + back_alpha * (1.0 - top_alpha) * unit(below)) / alpha
    expect (F64(level) - 255.0 * exact).abs() <= 1.0
  }
}
