// The merges that are safe to make now, and how the stack has shrunk since the start.
import ./layer { all_layers }
import ./step { Step }
import ./studio
import ./suggest { Suggestion, suggest }
import ./verdict { Badge }

pub view Suggestions() {
  live found = suggest(studio.picture)

  <section class="panel suggestions" aria-label="Safe merges" tabindex="-1">
    <header>
      <h2>"Safe merges"</h2>
      if not @found.is_empty() {
        <button class="small" on.click={studio.apply(:merge_all(:current))}>"Merge all"</button>
      }
    </header>
    if @found.is_empty() {
      <p class="muted">
        "There's nothing more to suggest. The outline's badges show what other merges would do."
      </p>
    }
    <ul class="choices">
      for suggestion in @found key suggestion.run.members(studio.layers)[0].id {
        <li><SuggestionRow suggestion={suggestion}/></li>
      }
    </ul>
  </section>
}

view SuggestionRow(suggestion: Suggestion) {
  live step = Step.merge(suggestion.run)
  live title = @step.title(suggestion.before.layers)

  <button
    class="plain choice"
    aria-pressed={studio.is_previewing(@step)}
    on.click={studio.preview_merge(suggestion.run)}
  >
    <span class="choice-title">{@title}</span>
    <span class="saving">"−{suggestion.saving().with_noun("layer", "layers")}"</span>
  </button>
}

// Several small steps can add up to a change, or cancel out, so this looks back to the start.
pub view Progress() {
  live started_with = all_layers(studio.session.original().layers).size
  live left = all_layers(studio.layers).size

  <section class="panel progress" aria-label="Since the start">
    <button
      class="plain choice"
      aria-pressed={studio.subject == :since_start}
      on.click={studio.toggle_since_start()}
    >
      <span class="choice-title">
        "Since the start " <small>"{@started_with} → {@left.with_noun("layer", "layers")}"</small>
      </span>
      <Badge
        verdict={studio.since_start.verdict()}
        comparison={studio.since_start}
        safe_word="Same"
      />
    </button>
    <button
      class="small"
      data-tip="Compare with the layers as they are now"
      on.click={studio.apply(:start_here)}
    >
      "Start from here"
    </button>
  </section>
}
