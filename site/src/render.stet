// Turns layers into a picture, one pixel at a time.
import ./color { Color, clear, white }
import ./layer { Layer }
import ./raster { Pixel, Raster, pixel_count }

pub const paper = white

// What a pixel's color is defined to be, once these layers are laid on a backdrop.
pub spec fn stacked(layers: [Layer], pixel: Pixel, backdrop: Color) -> Color {
  if layers.is_empty() { return backdrop }
  top = layers[layers.size - 1]
  below = stacked(layers[..layers.size - 1], pixel, backdrop)
  if not top.is_visible { return below }

  strength = top.strength(pixel)
  match top.content {
    :paint(colors) => colors[pixel].faded(strength).over(below, top.blend)
    :group(:private, inside) => stacked(inside, pixel, clear).faded(strength).over(below, top.blend)
    :group(:pass_through, inside) => below.toward(stacked(inside, pixel, below), strength)
  }
}

// Whether two lists of layers give the same picture, pixel for pixel.
pub spec fn look_alike(one: [Layer], other: [Layer]) -> Bool {
  every pixel in 0..pixel_count { stacked(one, pixel, paper) == stacked(other, pixel, paper) }
}

pub fn composite(layers: [Layer], pixel: Pixel, backdrop: Color) -> Color {
  claim result == stacked(layers, pixel, backdrop)

  var color = backdrop
  for layer in layers {
    if not layer.is_visible { continue }

    color = match layer.content {
      :paint(colors) => lay(layer, colors[pixel], pixel, color)
      :group(:private, inside) => lay(layer, composite(inside, pixel, clear), pixel, color)
      :group(:pass_through, inside) =>
        color.toward(composite(inside, pixel, color), layer.strength(pixel))
    }
  }

  color
}

fn lay(layer: Layer, paint: Color, pixel: Pixel, backdrop: Color) -> Color {
  // Most layers are clear at most pixels, so this saves most of the work.
  if paint.alpha == 0 { return backdrop }

  // A layer that's added by hand is solid, and there can be a hundred of them.
  if layer.opacity == 100 and layer.mask == :unmasked { return paint.over(backdrop, layer.blend) }
  paint.faded(layer.strength(pixel)).over(backdrop, layer.blend)
}

// The picture is these layers on white paper. On a `clear` backdrop, it's the layers alone.
pub fn render(layers: [Layer], backdrop: Color = paper) -> Raster {
  claim every pixel in 0..pixel_count { result[pixel] == stacked(layers, pixel, backdrop) }

  List.filled_by(pixel_count, pixel => composite(layers, pixel, backdrop))
}
