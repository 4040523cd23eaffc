// Explains the color of one pixel, before and after.
import ./color { Color }
import ./comparison { Picture }
import ./explain { Part, explain, percent, shift_text }
import ./raster { Column, Pixel, Row, column_of, height, pixel_at, row_of, width }
import ./render { paper }
import ./studio

// Until a pixel is picked, the inspector follows the one that changed most.
var picked: Pixel? = none

pub live pixel: Pixel =
  @picked else studio.comparison.most_changed() else pixel_at(width / 2, height / 2)

pub fn pick(pixel: Pixel) { @picked = pixel }

pub view Inspector() {
  live before = explain(studio.comparison.before.layers, @pixel)
  live after = explain(studio.comparison.after.layers, @pixel)

  <section class="inspector" aria-label="Why this color">
    <Picker/>
    <p class="summary">
      if studio.supposing is some(how) { <span class="supposing">"Second look, {how}: "</span> }
      {summary(studio.comparison.before, studio.comparison.after, @pixel)}
    </p>
    <div class="recipes">
      <Recipe title="Before" parts={@before} others={@after}/>
      <Recipe title="After" parts={@after} others={@before}/>
    </div>
  </section>
}

fn summary(before: Picture, after: Picture, pixel: Pixel) -> Text {
  (was, now) = (before.colors[pixel], after.colors[pixel])
  place = "Pixel ({column_of(pixel)}, {row_of(pixel)})"
  if was == now { return "{place} stays {now.hex()}." }
  "{place} goes from {was.hex()} to {now.hex()}: {shift_text(was, now)}."
}

view Picker() {
  live x: Column = column_of(@pixel)
  live y: Row = row_of(@pixel)
  live next = studio.comparison.next_changed(@pixel)

  <header>
    <h2>"Why this color? " <small>"Click a pixel."</small></h2>
    <label>
      "x"
      <input
        type="number"
        min="0"
        max={width - 1}
        value={@x}
        on.change={pick(pixel_at(value, @y))}
      />
    </label>
    <label>
      "y"
      <input
        type="number"
        min="0"
        max={height - 1}
        value={@y}
        on.change={pick(pixel_at(@x, value))}
      />
    </label>
    <div class="jumps">
      <button class="small" disabled={@next is none or @picked is none} on.click={@picked = none}>
        "Most changed"
      </button>
      <button class="small" disabled={@next is none} on.click={@picked = @next}>
        "Next changed"
      </button>
    </div>
  </header>
}

// It's in the outline's order, so it builds up from the paper at the bottom.
view Recipe(title: Str, parts: List<Part>, others: List<Part>) {
  <div class="recipe" role="group" aria-label={title}>
    <h3>{title}</h3>
    <ol>
      for part in parts.reversed() key part.id {
        <li
          class.differs={not others.any(other => is_same_part(other, part))}
          style.--depth="{part.depth}"
        >
          <Swatch color={part.paint}/>
          <span class="part"><strong>{part.name}</strong>" "<small>{part.how}</small></span>
          <Outcome color={part.outcome}/>
        </li>
      }
      <li>
        <Swatch color={paper}/>
        <span class="part"><strong>"Paper"</strong></span>
        <Outcome color={paper}/>
      </li>
    </ol>
  </div>
}

fn is_same_part(one: Part, other: Part) -> Bool {
  one.id == other.id and one.how == other.how and one.outcome == other.outcome
}

view Outcome(color: Color) {
  <code>
    {color.hex()}
    if color.alpha < 255 { " {percent(color.alpha)}%" }
  </code>
  <Swatch color={color}/>
}

view Swatch(color: Color?) {
  if color is some(it) {
    <span class="swatch checkered">
      <span style.background-color="rgb({it.red} {it.green} {it.blue} / {F64(it.alpha) / 255.0})"></span>
    </span>
  } else {
    <span class="swatch open"></span>
  }
}
