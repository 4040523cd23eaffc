// The list of layers, from the top down, in which they're selected, hidden and dragged.
import icons { Icon }
import extra/tree_view
import extra/tree_view/movable { Movable }
import extra/viewers/trees
import ./build_controls { BuildControls }
import ./canvas { Canvas }
import ./color { clear }
import ./commands
import ./layer { Layer }
import ./offered_steps { reach_down }
import ./render { render }
import ./run { Run, find }
import ./studio
import ./verdict { Badge, short_verdict }

pub view Outline() {
  live content = trees.from_items(items(studio.layers))
  live selected: Text? = studio.selected_id.map(id => "{id}")
  live tree = tree_view.tree(
    @content,
    selected: @selected,
    selects_branches: true,
    on.select: studio.select(id_from(value)),
  )

  <header class="legend">
    <h2>"Layers"</h2>
    <small class="muted">
      if studio.layers.is_empty() {
        "There are no layers. Add one to begin."
      } else {
        "Drag to move. A badge counts the pixels that would change if its layer were merged down."
      }
    </small>
  </header>
  <BuildControls/>

  // The tree takes any typed character as the start of a name, so the page never hears this one.
  <Movable
    tree={@tree}
    label="Layers"
    class="outline"
    style.--deepest="{max(deepest(studio.layers), 1)}"
    on.move={drop(value)}
    on.keydown={if event.key == commands.help_key { commands.run(:help) }}
  >
    view text(row) { <LayerRow id={id_from(row.id)}/> }
    view buttons(row) { <RowButtons id={id_from(row.id)}/> }
  </Movable>
}

fn items(layers: [Layer]) -> List<trees.Item> {
  layers.reversed().map(layer => trees.Item {
    id: "{layer.id}",
    label: layer.name,
    children: items(layer.children()),
    is_branch: layer.is_group(),
    starts_open: layer.is_visible,
  })
}

// How many groups are round the layer that has the most.
fn deepest(layers: [Layer]) -> Int {
  layers
      .map(layer => if layer.children().is_empty() { 0 } else { deepest(layer.children()) + 1 })
      .max()
    else 0
}

fn id_from(text: Str) -> Int { text.to_int() else panic("a row's id is its layer's") }

// The outline runs from the top down, so the row that comes next is the layer that's beneath.
fn drop(move: movable.Move) {
  (into, above) = (move.parent.map(id => id_from(id)), move.before.map(id => id_from(id)))
  studio.apply(:move(id_from(move.id), into, above))
}

view LayerRow(id: Int) {
  live place = find(studio.layers, id)

  run = @place else return
  layer = run.members(studio.layers)[0]
  is_shown = layer.is_visible and run.ancestors(studio.layers).all(folder => folder.is_visible)

  <span class="layer" class.unseen={not is_shown} class.reached={is_reached(run)}>
    <Thumbnail layer={layer}/>
    <span class="layer-name">{layer.name}</span>
    <span class="layer-settings">{settings_text(layer)}</span>
  </span>
}

fn is_reached(run: Run) -> Bool {
  reached = studio.reached else return false
  run.path == reached.path and reached.from <= run.from < reached.to
}

// A thumbnail shows the layer alone, even while it's hidden.
view Thumbnail(layer: Layer) {
  live colors = Frozen.of(render([Layer { ..layer, is_visible: true, opacity: 100 }], clear))

  <Canvas colors={@colors} class="thumbnail checkered" aria-hidden="true"/>
}

// The settings that aren't a plain layer's, as in "Multiply · 60% · masked".
fn settings_text(layer: Layer) -> Text {
  var parts = List<Text>()
  if layer.content is :group(grouping, _) { parts.push(grouping.label) }
  if layer.blend != :normal and not layer.passes_through() { parts.push(layer.blend.label) }
  if layer.opacity < 100 { parts.push("{layer.opacity}%") }
  if layer.mask != :unmasked { parts.push("masked") }
  parts.join(" · ")
}

view RowButtons(id: Int) {
  live place = find(studio.layers, id)

  run = @place else return
  layer = run.members(studio.layers)[0]

  if studio.merges_down.get(id) is some(change) {
    <button
      class="plain merge-down"
      aria-label="Preview: {change.title()}, {short_verdict(change)}"
      aria-pressed={studio.is_previewing(change.step)}
      data-tip={change.title()}
      on.click={studio.preview_merge(reach_down(run, 1))}
    >
      <Badge verdict={change.verdict()} comparison={change.evidence()}/>
    </button>
  }
  <button
    class="ghost icon small"
    aria-label={if layer.is_visible { "Hide {layer.name}" } else { "Show {layer.name}" }}
    on.click={studio.set(id, :visible(not layer.is_visible))}
  >
    <Icon name={if layer.is_visible { icons.eye } else { icons.eye_off }}/>
  </button>
}
