// A picture is a list of layers, from the bottom up. A layer holds either paint or more layers.
import ./color { Blend, scale }
import ./mask { Mask }
import ./raster { Pixel, Raster }

pub type Percent = Int where 0 <= it <= 100

// A private group blends its layers on a clear sheet, and then lays that sheet down as one layer.
// The layers of a pass-through group act directly on everything beneath it.
pub table Grouping | label: Str {
  private          | "Private"
  pass_through     | "Pass through"
}

pub type Content = paint(Frozen<Raster>) | group(Grouping, List<Layer>)

// A pass-through group remembers its `blend`, but doesn't use it.
pub data Layer {
  id: Int,
  name: Text,
  content: Content,
  is_visible: Bool = true,
  opacity: Percent = 100,
  blend: Blend = :normal,
  mask: Mask = :unmasked,
}

pub fn Layer.is_group(self) -> Bool { @content is :group(_, _) }

pub fn Layer.passes_through(self) -> Bool { @content is :group(:pass_through, _) }

// For merging, paint at 0% opacity is as much out of sight as paint that's switched off.
pub fn Layer.is_hidden(self) -> Bool { not @is_visible or @opacity == 0 }

pub fn Layer.children(self) -> [Layer] {
  match @content {
    :paint(_) => []
    :group(_, children) => children
  }
}

// How much of the layer its opacity and its mask let through at a pixel, out of 255.
pub fn Layer.strength(self, pixel: Pixel) -> u8 {
  // It's less than one level from the exact share, so 0% lets nothing through, and 100% all.
  claim (100 * Int(result) - @opacity * @mask.level(pixel)).abs() < 100

  scale(@mask.level(pixel), u8((@opacity * 255 + 50) / 100))
}

// Every layer at any depth, from the bottom up, with each group ahead of what it holds.
pub fn all_layers(layers: [Layer]) -> List<Layer> {
  claim result.map(layer => emptied(layer)) == inventory(layers)

  layers.flat_map(layer => [layer] + all_layers(layer.children()))
}

// A layer with its id, name, paint, visibility and other settings, but none of the layers in it.
pub spec fn emptied(layer: Layer) -> Layer {
  match layer.content {
    :paint(_) => layer
    :group(grouping, _) => Layer { ..layer, content: :group(grouping, []) }
  }
}

// What some layers are made of, however they're nested. It has an item for each row of the outline.
pub spec fn inventory(layers: [Layer]) -> [Layer] {
  layers.flat_map(layer => match layer.content {
    :paint(_) => [layer]
    :group(_, inside) => [emptied(layer)] + inventory(inside)
  })
}

pub spec fn row_count(layers: [Layer]) -> Int { inventory(layers).size }

pub proof fn each_layer_has_a_row(layers: [Layer]) {
  about row_count
  claim row_count(layers) >= layers.size

  if not layers.is_empty() { each_layer_has_a_row(layers[..layers.size - 1]) }
}

pub spec fn rows_with_id(layers: [Layer], id: Int) -> Int {
  inventory(layers).count(layer => layer.id == id)
}

// The page finds a row's layer, and its badge, by its id.
pub spec fn has_distinct_ids(layers: [Layer]) -> Bool {
  every id: Int { rows_with_id(layers, id) <= 1 }
}

// Whether the layers have each id from just after `from` up to `to` once, and no other.
pub spec fn is_numbered(layers: [Layer], from: Int, to: Int) -> Bool {
  from <= to and every id: Int {
    rows_with_id(layers, id) == if from < id <= to { 1 } else { 0 }
  }
}

// Whether these are the same layers in all but their ids, at every depth.
pub spec fn is_copy(layers: [Layer], copies: [Layer]) -> Bool {
  copies.size == layers.size and every i in 0..layers.size {
    emptied(copies[i]) == Layer { ..emptied(layers[i]), id: copies[i].id }
      and match layers[i].content {
        :paint(_) => true
        :group(_, inside) => is_copy(inside, copies[i].children())
      }
  }
}

pub proof fn copy_has_as_many_rows(layers: [Layer], copies: [Layer]) {
  require is_copy(layers, copies)
  claim row_count(copies) == row_count(layers)

  if not layers.is_empty() {
    top = layers.size - 1
    copy_has_as_many_rows(layers[..top], copies[..top])
    if layers[top].content is :group(_, inside) {
      copy_has_as_many_rows(inside, copies[top].children())
    }
  }
}

pub fn number(edit layers: List<Layer>, edit last_id: Int) {
  claim is_numbered(layers, old last_id, last_id)
  claim is_copy(old layers, layers)

  for done, edit layer in layers {
    invariant is_numbered(layers[..done], old last_id, last_id)

    spec previous_id = last_id
    last_id += 1
    layer.id = last_id
    if edit layer.content is :group(_, inside) { number(edit inside, edit last_id) }
    prove inventory([layer]) == [emptied(layer)] + inventory(layer.children())
    prove is_numbered([layer], previous_id, last_id)
  }
}
