// Colors and the ways that two of them combine. Every result is rounded to eight bits a channel, as
// in a real paint program, because that rounding is one of the ways that a merge changes a picture.

// The channels aren't multiplied by the alpha.
pub data Color { red: u8, green: u8, blue: u8, alpha: u8 = 255 }

pub const clear = Color { red: 0, green: 0, blue: 0, alpha: 0 }
pub const white = Color { red: 255, green: 255, blue: 255 }

// Reads an opaque color that's written as 0xRRGGBB.
pub fn rgb(code: u32) -> Color {
  Color { red: u8.wrap(code >> 16), green: u8.wrap(code >> 8), blue: u8.wrap(code) }
}

pub fn Color.hex(self) -> Text { "#{Int(@red).hex(2)}{Int(@green).hex(2)}{Int(@blue).hex(2)}" }

pub table Blend | label: Str {
  normal        | "Normal"
  multiply      | "Multiply"
  screen        | "Screen"
  overlay       | "Overlay"
  add           | "Add"
  darken        | "Darken"
  lighten       | "Lighten"
  difference    | "Difference"
}

// Multiplies two fractions that are each counted in 255ths.
pub fn scale(a: u8, b: u8) -> u8 {
  claim if b == 255 { result == a }
  claim if a == 0 or b == 0 { result == 0 }

  // It's the exact product, rounded to the nearest level.
  claim (255 * Int(result) - Int(a) * b).abs() <= 127

  u8((Int(a) * b + 127) / 255)
}

// These are the formulas of the W3C's "Compositing and Blending", for one channel.
fn Blend.channel(self, below: u8, above: u8) -> u8 {
  match self {
    :normal => above
    :multiply => scale(below, above)
    :screen => 255 - scale(255 - below, 255 - above)
    :overlay if below < 128 => scale(2 * below, above)
    :overlay => 255 - scale(2 * (255 - below), 255 - above)
    :add => u8(min(Int(below) + above, 255))
    :darken => min(below, above)
    :lighten => max(below, above)
    :difference => max(below, above) - min(below, above)
  }
}

pub fn Color.faded(self, strength: u8) -> Color {
  claim Color { ..result, alpha: @alpha } == self
  claim (255 * Int(result.alpha) - Int(@alpha) * strength).abs() <= 127

  Color { ..self, alpha: scale(@alpha, strength) }
}

// Lays this color on a backdrop. The blend only acts as far as there's something to blend with,
// which is why Multiply looks like Normal at the bottom of a private group.
pub fn Color.over(self, backdrop: Color, blend: Blend) -> Color {
  claim if @alpha == 0 { result == backdrop }
  claim if @alpha > 0 and backdrop.alpha == 0 { result == self }
  claim if backdrop.alpha == 255 { result.alpha == 255 }

  if @alpha == 0 { return backdrop }
  if backdrop.alpha == 0 or (@alpha == 255 and blend == :normal) { return self }

  shares = Shares {
    above: Int(@alpha) * (255 - backdrop.alpha),
    both: Int(@alpha) * backdrop.alpha,
    below: Int(255 - @alpha) * backdrop.alpha,
  }

  Color {
    red: shares.average(@red, blend.channel(backdrop.red, @red), backdrop.red),
    green: shares.average(@green, blend.channel(backdrop.green, @green), backdrop.green),
    blue: shares.average(@blue, blend.channel(backdrop.blue, @blue), backdrop.blue),
    alpha: shares.alpha(),
  }
}

// Goes part of the way to another color, where an `amount` of 255 is all of the way.
pub fn Color.toward(self, other: Color, amount: u8) -> Color {
  claim if amount == 0 { result == self }
  claim if amount == 255 { result == other }

  if amount == 255 { return other }
  if amount == 0 or self == other { return self }

  shares = Shares { above: Int(other.alpha) * amount, both: 0, below: Int(@alpha) * (255 - amount) }
  if shares.total() == 0 { return clear }
  Color {
    red: shares.average(other.red, 0, @red),
    green: shares.average(other.green, 0, @green),
    blue: shares.average(other.blue, 0, @blue),
    alpha: shares.alpha(),
  }
}

// How much of a pixel is covered by only the upper color, by both, and by only the lower one. The
// whole pixel is 255 times 255.
type Shares { above: Share, both: Share, below: Share }
type Share = Int where 0 <= it <= 255 * 255

fn Shares.total(self) -> Int { @above + @both + @below }

fn Shares.alpha(self) -> u8 { u8((@total() + 127) / 255) }

fn Shares.average(self, above: u8, both: u8, below: u8) -> u8 {
  u8((@above * above + @both * both + @below * below + @total() / 2) / @total())
}

// The most that any one channel differs by.
pub fn Color.distance(self, other: Color) -> Int {
  claim 0 <= result <= 255
  claim (result == 0) == (self == other)

  spec gaps = [
    Int(@red) - other.red,
    Int(@green) - other.green,
    Int(@blue) - other.blue,
    Int(@alpha) - other.alpha,
  ]
  claim gaps.all(it => it.abs() <= result) and gaps.any(it => it.abs() == result)

  red_green = max(gap(@red, other.red), gap(@green, other.green))
  max(red_green, max(gap(@blue, other.blue), gap(@alpha, other.alpha)))
}

fn gap(a: u8, b: u8) -> Int { (Int(a) - b).abs() }
