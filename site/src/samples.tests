// Small layers for tests, whose colors can be worked out by hand.
import ./change { Change, try_step }
import ./color { Blend, Color, clear, rgb }
import ./comparison { Picture }
import ./layer { Grouping, Layer, Percent }
import ./raster { pixel_count }
import ./run { Run, find }
import ./step { Step }

pub const orange = rgb(0xc86400)
pub const slate = rgb(0x3264c8)
pub const gray = rgb(0x808080)

// A layer of one color that covers the pixels from `from` up to `to`.
pub fn wash(
  id: Int,
  color: Color,
  from: Int = 0,
  to: Int = pixel_count,
  blend: Blend = :normal,
  opacity: Percent = 100,
) -> Layer {
  colors = List.filled_by(pixel_count, pixel => if from <= pixel < to { color } else { clear })
  Layer { id, name: "Layer {id}", content: :paint(Frozen.of(colors)), blend, opacity }
}

pub fn shadow(id: Int, to: Int = pixel_count) -> Layer { wash(id, gray, to: to, blend: :multiply) }

pub fn group(id: Int, grouping: Grouping, take children: List<Layer>) -> Layer {
  Layer { id, name: "Group {id}", content: :group(grouping, children) }
}

pub fn hidden(take layer: Layer) -> Layer { Layer { ..layer, is_visible: false } }

// The ids of some layers from the bottom up, with a group's in brackets, as in "1 4[2 3]".
pub fn shape(layers: [Layer]) -> Text {
  layers
    .map(layer => "{layer.id}" + if layer.is_group() { "[{shape(layer.children())}]" } else { "" })
    .join(" ")
}

// Its shape is "1 6[2 5[3 4]] 7".
pub fn nested() -> List<Layer> {
  inner = group(5, :private, [wash(3, slate, to: 30), wash(4, gray, to: 20)])
  [wash(1, orange), group(6, :pass_through, [wash(2, gray, to: 40), inner]), wash(7, slate, to: 10)]
}

// Groups 1 and 2 can each be flattened, but not both. Only what's lighter than the gray shows.
// Group 1 becomes a Lighten layer, which lets the dim wash through, and Group 2 then adds its ink
// to that.
pub fn rivals() -> List<Layer> {
  (ink, dim) = (rgb(0x101010), rgb(0x787878))
  lower = group(1, :pass_through, [wash(10, ink, to: 0, blend: :lighten), wash(11, ink)])
  upper = group(2, :pass_through, [wash(20, ink, to: 0, blend: :add), wash(21, ink)])
  [wash(5, gray), Layer { ..group(4, :private, [wash(3, dim), lower, upper]), blend: :lighten }]
}

pub fn run_of(layers: [Layer], id: Int) -> Run { find(layers, id) else panic("no layer {id}") }

pub fn top_level(from: Size, to: Size) -> Run { Run { path: [], from, to } }

// Puts some layers on an orange background, and tries a step on the whole.
pub fn tried_on_orange(layers: [Layer], take step: Step) -> Change {
  try_step(Picture([wash(1, orange)] + layers), step) else panic("the step does something")
}

// The place of the first layer on that background.
pub const first = top_level(1, 2)

pub data Stroke { color: Color, from: u8, blend: Blend, opacity: Percent, is_hidden: Bool }

// A gesture adds a layer, or puts the top few in a group.
pub type Gesture = paint(Stroke) | gather(count: u8, grouping: Grouping)

// A test that takes a sketch is given layers at random.
pub type Sketch = List<Gesture> where it.size <= 8

pub fn sketched(sketch: [Gesture]) -> List<Layer> {
  var layers: List<Layer> = [wash(0, orange)]
  for index, gesture in sketch {
    match gesture {
      :paint(it) => {
        layer = wash(index + 1, it.color, it.from, Int(it.from) + 99, it.blend, it.opacity)
        layers.push(Layer { ..layer, is_visible: not it.is_hidden })
      }
      :gather(count, grouping) => {
        from = max(layers.size - count % 4, 0)
        layers = layers[..from] + [group(index + 1, grouping, layers[from..].list())]
      }
    }
  }

  layers
}
