// The picture before and after, with the pixels that differ picked out.
import extra/zoomable { Zoom, Zoomable }
import widgets/tabs
import ./canvas { Canvas }
import ./comparison { Comparison }
import ./highlight
import ./raster { Raster, height, width }
import ./studio

table Side   | label: Str {
  before     | "Before"
  after      | "After"
  difference | "Difference"
}

pub view Stage() {
  var side = Side.after
  live heat = Frozen.of(highlight.heat_map(studio.comparison))
  live border = highlight.border(studio.comparison)

  <section class="stage" aria-label="The picture">
    <tabs.Panel id="sides" class="easel">
      <Zoomable label="Zoom and pan">
        <div class="picture">
          <Canvas
            colors={colors_of(@side, studio.comparison, @heat)}
            id="picture"
            role="img"
            aria-label={@side.label}
          />
          <svg viewBox="0 0 {width} {height}" aria-hidden="true">
            if @side != :difference {
              <path class="border-shadow" d={@border}/>
              <path class="border" d={@border}/>
            }
          </svg>
        </div>
      </Zoomable>
    </tabs.Panel>
    <tabs.Tabs
      id="sides"
      class="sides"
      aria-label="Which picture"
      items={Side.all}
      selected={@side}
      is_vertical
      on.select={@side = value}
    >
      view label(it) {
        <Canvas
          colors={colors_of(it, studio.comparison, @heat)}
          class="side-{it.name}"
          aria-hidden="true"
        />
        <span>{it.label}</span>
      }
    </tabs.Tabs>
  </section>
}

fn colors_of(side: Side, comparison: Comparison, heat: Frozen<Raster>) -> Frozen<Raster> {
  match side {
    :before => comparison.before.colors
    :after => comparison.after.colors
    :difference => heat
  }
}
