// Works out how one pixel got its color, a layer at a time.
import ./color { Color, clear }
import ./layer { Layer }
import ./raster { Pixel }
import ./render { composite, paper, stacked }

// One layer's part in a pixel. `paint` is what it brought, and is none for a pass-through group,
// which brings nothing of its own. `outcome` is the color once it has been laid down.
pub data Part { id: Int, name: Text, depth: Size, paint: Color?, how: Text, outcome: Color }

// Whether any of these layers has paint at a pixel that isn't switched off, or in a group that is.
pub spec fn reaches(layers: [Layer], pixel: Pixel) -> Bool {
  layers.any(layer => match layer.content {
    :paint(colors) => layer.is_visible and colors[pixel].alpha > 0
    :group(_, inside) => layer.is_visible and reaches(inside, pixel)
  })
}

// What one line of an explanation has to say.
pub spec data Line { layer: Layer, depth: Int, paint: Color?, outcome: Color }

// There's a line for each layer that reaches the pixel. Its outcome is the color that there'd be if
// its group, or the picture, ended at that layer.
pub spec fn lines(layers: [Layer], pixel: Pixel, backdrop: Color, depth: Int) -> [Line] {
  claim result.is_empty() == not reaches(layers, pixel)

  if layers.is_empty() { return [] }
  (lower, layer) = (layers[..layers.size - 1], layers[layers.size - 1])
  earlier = lines(lower, pixel, backdrop, depth)
  if not reaches([layer], pixel) { return earlier }

  outcome = stacked(layers, pixel, backdrop)
  match layer.content {
    :paint(colors) => earlier + [Line { layer, depth, paint: colors[pixel], outcome }]
    :group(:private, inside) => earlier
      + lines(inside, pixel, clear, depth + 1)
      + [Line { layer, depth, paint: stacked(inside, pixel, clear), outcome }]
    :group(:pass_through, inside) => earlier
      + lines(inside, pixel, stacked(lower, pixel, backdrop), depth + 1)
      + [Line { layer, depth, paint: none, outcome }]
  }
}

pub spec fn tells(parts: [Part], wanted: [Line], pixel: Pixel) -> Bool {
  parts.size == wanted.size and every i in 0..parts.size { says(parts[i], wanted[i], pixel) }
}

spec fn says(part: Part, line: Line, pixel: Pixel) -> Bool {
  part.id == line.layer.id
    and part.name == line.layer.name
    and part.depth == line.depth
    and part.paint == line.paint
    and part.how == method(line.layer, pixel)
    and part.outcome == line.outcome
}

// A layer that an explanation leaves out has no part in the pixel's color.
pub proof fn left_out_changes_nothing(layers: [Layer], pixel: Pixel, backdrop: Color) {
  require not reaches(layers, pixel)
  claim stacked(layers, pixel, backdrop) == backdrop

  if not layers.is_empty() {
    left_out_changes_nothing(layers[..layers.size - 1], pixel, backdrop)
    top = layers[layers.size - 1]
    if top.is_visible and top.content is :group(grouping, inside) {
      left_out_changes_nothing(inside, pixel, if grouping == :private { clear } else { backdrop })
    }
  }
}

// The layers that reach a pixel, from the bottom up, with a group after what it holds. In a private
// group, the outcomes are those on its own clear sheet.
pub fn explain(
  layers: [Layer],
  pixel: Pixel,
  backdrop: Color = paper,
  depth: Size = 0,
) -> List<Part> {
  claim tells(result, lines(layers, pixel, backdrop, depth), pixel)

  // The explanation always ends at the color that's in the picture.
  claim (result.last()?.outcome else backdrop) == stacked(layers, pixel, backdrop)

  var parts = List<Part>(), color = backdrop
  for done, layer in layers {
    invariant color == stacked(layers[..done], pixel, backdrop)
    invariant tells(parts, lines(layers[..done], pixel, backdrop, depth), pixel)

    if not layer.is_visible { continue }

    base = if layer.passes_through() { color } else { clear }
    inside = explain(layer.children(), pixel, base, depth + 1)
    paint = own_paint(layer, pixel)
    if inside.is_empty() and (paint?.alpha else 0) == 0 { continue }

    color = composite(layers[..=done], pixel, backdrop)
    parts.append(inside)
    how = method(layer, pixel)
    parts.push(Part { id: layer.id, name: layer.name, depth, paint, how, outcome: color })
  }

  parts
}

fn own_paint(layer: Layer, pixel: Pixel) -> Color? {
  match layer.content {
    :paint(colors) => colors[pixel]
    :group(:private, inside) => composite(inside, pixel, clear)
    :group(:pass_through, _) => none
  }
}

// Says how the layer is laid down here, as in "Multiply, 60% opacity, 35% mask".
fn method(layer: Layer, pixel: Pixel) -> Text {
  var words: List<Text> = [if layer.passes_through() { "Pass through" } else { layer.blend.label }]
  if layer.content is :group(:private, _) { words.insert(0, "Private") }
  if own_paint(layer, pixel) is some(paint) and paint.alpha < 255 {
    words.push("{percent(paint.alpha)}% paint")
  }

  if layer.opacity < 100 { words.push("{layer.opacity}% opacity") }
  level = layer.mask.level(pixel)
  if level == 0 {
    words.push("masked out")
  } else if level < 255 {
    words.push("{percent(level)}% mask")
  }

  words.join(", ")
}

// Only nothing is called 0%, and only everything 100%.
pub fn percent(level: u8) -> Int {
  if level is 0 | 255 {
    Int(level) * 100 / 255
  } else {
    ((Int(level) * 100 + 127) / 255).clamp(1, 99)
  }
}

// Says how a color moved, as in "red −12, blue +3".
pub fn shift_text(before: Color, after: Color) -> Text {
  shifts = [
    ("red", Int(after.red) - before.red),
    ("green", Int(after.green) - before.green),
    ("blue", Int(after.blue) - before.blue),
  ]
  shifts
    .filter(((_, shift)) => shift != 0)
    .map(((channel, shift)) => "{channel} {if shift > 0 { "+" } else { "−" }}{shift.abs()}")
    .join(", ")
}
