// Compares two pictures. This is the only place where they're judged to match.
import ./layer { Layer }
import ./raster { Pixel, Raster, pixel_count }
import ./render { look_alike, paper, render, stacked }

// Some layers and how they look. No other file can make one, so the two can't fall out of step.
pub type Picture { pub readonly layers: List<Layer>, pub readonly colors: Frozen<Raster> }
  claim every pixel in 0..pixel_count { @colors[pixel] == stacked(@layers, pixel, paper) }

pub fn Picture.new(take layers: List<Layer>) -> Picture {
  claim result.layers == layers

  colors = Frozen.of(render(layers))
  Picture { layers, colors }
}

// A faint change is too small to see, and is usually from rounding. It still isn't safe. Only a
// step can be `only_while_hidden`, since that takes two comparisons.
pub type Verdict = safe | faint | changed | only_while_hidden

// The most that a channel can shift in a faint change, out of 255.
pub const faint_shift = 2

pub type Comparison {
  pub readonly before: Picture,
  pub readonly after: Picture,
  pub readonly changed: List<Pixel>,
}
  // Each pixel that differs is listed once, in reading order, and no other is.
  claim every pixel in 0..pixel_count {
    @changed.has(pixel) == (@before.colors[pixel] != @after.colors[pixel])
  }
  claim every i in 1..@changed.size { @changed[i - 1] < @changed[i] }

pub fn Comparison.new(take before: Picture, take after: Picture) -> Comparison {
  claim result.before == before and result.after == after

  var changed = List<Pixel>()
  for pixel in 0..pixel_count {
    if before.colors[pixel] != after.colors[pixel] { changed.push(pixel) }
  }

  Comparison { before, after, changed }
}

pub fn Comparison.verdict(self) -> Verdict {
  claim (result == :safe) == look_alike(@before.layers, @after.layers)
  claim result != :only_while_hidden

  // "Not quite" is for a change of one or two levels, and no more.
  claim (result == :changed)
    == any pixel in 0..pixel_count { @before.colors[pixel].distance(@after.colors[pixel]) > 2 }

  if @changed.is_empty() { return :safe }
  if @largest_shift() <= faint_shift { :faint } else { :changed }
}

// How far a pixel's color has moved, in the channel that has moved most.
pub fn Comparison.shift(self, pixel: Pixel) -> Int {
  @before.colors[pixel].distance(@after.colors[pixel])
}

pub fn Comparison.most_changed(self) -> Pixel? {
  claim (result is none) == @changed.is_empty()
  claim if result is some(most) {
    every pixel in 0..pixel_count { @shift(pixel) <= @shift(most) }
  }

  try @changed.max_by(pixel => @shift(pixel))
}

pub fn Comparison.largest_shift(self) -> Int {
  claim every pixel in 0..pixel_count { @shift(pixel) <= result }
  claim result == 0 or any pixel in 0..pixel_count { @shift(pixel) == result }

  @most_changed().map(pixel => @shift(pixel)) else 0
}

// The first changed pixel after this one, going round to the start when there's none.
pub fn Comparison.next_changed(self, pixel: Pixel) -> Pixel? {
  @changed.first_where(other => other > pixel) else try @changed.first()
}
