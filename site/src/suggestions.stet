// The Safe merges panel, which lists the suggestions and has the Merge all button.
import ./step { Step }
import ./studio
import ./suggest { Suggestion, suggest }

pub view Suggestions() {
  live found = suggest(studio.picture)

  <section class="panel suggestions" aria-label="Safe merges" tabindex="-1">
    <header>
      <h2>"Safe merges"</h2>
      if not @found.is_empty() {
        <button class="small" on.click={studio.apply(:merge_all(:current))}>"Merge all"</button>
      }
    </header>
    if @found.is_empty() {
      <p class="muted">
        "There's nothing more to suggest. The outline's badges show what other merges would do."
      </p>
    }
    <ul class="choices">
      for suggestion in @found key suggestion.run.members(studio.layers)[0].id {
        <li><SuggestionRow suggestion={suggestion}/></li>
      }
    </ul>
  </section>
}

view SuggestionRow(suggestion: Suggestion) {
  live step = Step.merge(suggestion.run)
  live title = @step.title(suggestion.before.layers)

  <button
    class="plain choice"
    aria-pressed={studio.is_previewing(@step)}
    on.click={studio.preview_merge(suggestion.run)}
  >
    <span class="choice-title">{@title}</span>
    <span class="saving">"−{suggestion.saving().with_noun("layer", "layers")}"</span>
  </button>
}
