// The Try a step panel, which lists the ways to merge and group the selected layer, each with what
// it would do to the picture.
import icons { Icon }
import ./change { try_step }
import ./offered_steps { reach_down, steps_for }
import ./run { Run }
import ./step { Step }
import ./studio
import ./verdict { Badge, how_hidden, how_to_show }

pub view TryAStep() {
  <section class="panel options" aria-label="Try a step">
    <h2>"Try a step"</h2>
    if studio.selection is some(selected) {
      <Reach selected={selected}/>
      <ul class="choices">
        for index, step in steps_for(studio.layers, selected, studio.reach) key index {
          <li><Choice step={step}/></li>
        }
      </ul>
    } else {
      <p class="muted">"Select a layer to see what merging or grouping it would do."</p>
    }
  </section>
}

view Reach(selected: Run) {
  live count = reach_down(selected, studio.reach).size() - 1

  <div class="reach">
    <p>
      <strong>{selected.members(studio.layers)[0].name}</strong>
      if @count == 0 { " by itself" } else { " and {@count} below" }
    </p>
    <button
      class="icon small"
      aria-label="Take in fewer layers"
      disabled={@count == 0}
      on.click={studio.set_reach(@count - 1)}
    >
      <Icon name={icons.minus}/>
    </button>
    <button
      class="icon small"
      aria-label="Take in more layers"
      disabled={@count == selected.from}
      on.click={studio.set_reach(@count + 1)}
    >
      <Icon name={icons.plus}/>
    </button>
  </div>
}

view Choice(step: Step) {
  live change = try_step(studio.picture, step)

  <button
    class="plain choice"
    aria-pressed={studio.is_previewing(step)}
    disabled={@change is none}
    on.click={studio.preview(step)}
  >
    <span class="choice-title">{step.title(studio.layers)}</span>
    if @change is some(change) {
      <Badge verdict={change.verdict()} comparison={change.evidence()}/>
      if change.verdict() == :only_while_hidden { <small>"Only while hidden"</small> }
    } else if step.obstacle(studio.layers) is some(obstacle) {
      <small>"{how_hidden(obstacle)}. {how_to_show(obstacle)}"</small>
    }
  </button>
}
