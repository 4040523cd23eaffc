// The Since the start panel. Several small steps can add up to a change, or cancel out, so this
// compares today's layers with those at the start.
import ./layer { all_layers }
import ./studio
import ./verdict { Badge }

pub view SinceStart() {
  live started_with = all_layers(studio.session.original().layers).size
  live left = all_layers(studio.layers).size

  <section class="panel progress" aria-label="Since the start">
    <button
      class="plain choice"
      aria-pressed={studio.subject == :since_start}
      on.click={studio.toggle_since_start()}
    >
      <span class="choice-title">
        "Since the start " <small>"{@started_with} → {@left.with_noun("layer", "layers")}"</small>
      </span>
      <Badge
        verdict={studio.since_start.verdict()}
        comparison={studio.since_start}
        safe_word="Same"
      />
    </button>
    <button
      class="small"
      data-tip="Compare with the layers as they are now"
      on.click={studio.apply(:start_here)}
    >
      "Start from here"
    </button>
  </section>
}
