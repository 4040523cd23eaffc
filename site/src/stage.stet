// The picture before and after, with the pixels that differ picked out.
import extra/zoomable { Zoom, Zoomable }
import widgets/tabs
import ./canvas { Canvas }
import ./comparison { Comparison }
import ./highlight
import ./inspector
import ./raster { Pixel, Raster, column_of, height, pixel_at, row_of, width }
import ./studio

table Side   | label: Str {
  before     | "Before"
  after      | "After"
  difference | "Difference"
}

pub view Stage() {
  var side = Side.after
  var has_border = true
  live heat = Frozen.of(highlight.heat_map(studio.comparison))

  <section class="stage" aria-label="The picture">
    <tabs.Panel id="sides" class="easel">
      <Zoomable label="Zoom and pan">
        <div class="picture">
          <Canvas
            colors={colors_of(@side, studio.comparison, @heat)}
            id="picture"
            role="img"
            aria-label={
              if studio.supposing is some(how) { "{@side.label}, {how}" } else { @side.label }
            }
          />
          <Overlay has_border={@has_border and @side != :difference}/>
        </div>
      </Zoomable>
      <p class="caption">
        if studio.comparison.changed.is_empty() {
          "No pixel differs."
        } else if @side == :difference {
          "Gray is the same, amber faint and pink changed."
        } else {
          <label>
            <input type="checkbox" checked={edit @has_border}/>"Outline the pixels that differ"
          </label>
        }
      </p>
      if studio.supposing is some(how) {
        <p class="supposing">"All three pictures are drawn {how}. No real switch has changed."</p>
      }
    </tabs.Panel>
    <tabs.Tabs
      id="sides"
      class="sides"
      aria-label="Which picture"
      items={Side.all}
      selected={@side}
      is_vertical
      on.select={@side = value}
    >
      view label(it) {
        <Canvas
          colors={colors_of(it, studio.comparison, @heat)}
          class="side-{it.name}"
          aria-hidden="true"
        />
        <span>{it.label}</span>
      }
    </tabs.Tabs>
  </section>
}

// A ring with four ticks, round the pixel at the origin.
const marker = "M0.5 -1.3a1.8 1.8 0 1 0 0.01 0M0.5 -1.3v-2M0.5 2.3v2M-1.3 0.5h-2M2.3 0.5h2"

view Overlay(has_border: Bool) {
  live border = highlight.border(studio.comparison)
  live place = "translate({column_of(inspector.pixel)} {row_of(inspector.pixel)})"

  <svg
    viewBox="0 0 {width} {height}"
    role="presentation"
    on.click={inspector.pick(pixel_under(event))}
  >
    if has_border {
      <path class="border-shadow" d={@border}/>
      <path class="border" d={@border}/>
    }
    <path class="marker-shadow" d={marker} transform={@place}/>
    <path class="marker" d={marker} transform={@place}/>
  </svg>
}

fn pixel_under(event: PointerEvent) -> Pixel {
  x = (event.x * F64(width) / event.width).floor().to_int_clamped(0, width - 1)
  y = (event.y * F64(height) / event.height).floor().to_int_clamped(0, height - 1)
  pixel_at(x, y)
}

fn colors_of(side: Side, comparison: Comparison, heat: Frozen<Raster>) -> Frozen<Raster> {
  match side {
    :before => comparison.before.colors
    :after => comparison.after.colors
    :difference => heat
  }
}
