// The selected layer's blend, mask and opacity, and how a group treats what's beneath it.
import ./color { Blend }
import ./layer { Grouping, Percent }
import ./mask { Mask }
import ./run { Run }
import ./studio

pub view Settings() {
  run = studio.selection else return
  layer = run.members(studio.layers)[0]

  <section class="panel settings" aria-label="Settings" key={layer.id}>
    <header>
      <h2>{layer.name}</h2>
      if layer.content is :group(grouping, _) { <GroupingSwitch id={layer.id} chosen={grouping}/> }
    </header>
    <label>
      "Blend"
      <select
        value={layer.blend}
        disabled={layer.passes_through()}
        on.change={studio.set(layer.id, :blend(value))}
      >
        for blend in Blend.all { <option value={blend.name}>{blend.label}</option> }
      </select>
    </label>
    <label>
      "Mask"
      <select value={layer.mask} on.change={studio.set(layer.id, :mask(value))}>
        for mask in Mask.all { <option value={mask.name}>{mask.label}</option> }
      </select>
    </label>
    <OpacitySlider run={run} saved={layer.opacity}/>
  </section>
}

view GroupingSwitch(id: Int, chosen: Grouping) {
  <div class="segmented" role="group" aria-label="How the group blends">
    for grouping in Grouping.all {
      <button
        class="small"
        aria-pressed={grouping == chosen}
        data-tip={meaning(grouping)}
        on.click={studio.set(id, :grouping(grouping))}
      >
        {grouping.label}
      </button>
    }
  </div>
}

table meaning(grouping: Grouping) -> Str {
  :private      => "Its layers blend on a clear sheet, which is then laid down as one"
  :pass_through => "Its layers act on everything beneath the group"
}

// A drag is previewed until it's let go. That makes it one step for Undo, and saves working out
// every badge again at each move.
view OpacitySlider(run: Run, saved: Percent) {
  live shown: Percent = match studio.subject {
    :preview(change) if change.step is :set(_, :opacity(percent)) => percent
    else => saved
  }

  <label class="opacity">
    "Opacity"
    <input
      type="range"
      aria-label="Opacity"
      min="0"
      max="100"
      step="5"
      value={@shown}
      on.input={studio.preview(:set(run, :opacity(value)))}
      on.change={studio.apply(:set(run, :opacity(value)))}
      on.pointercancel={if @shown != saved { studio.show_last_step() }}
    />
    <output>"{@shown}%"</output>
  </label>
}
