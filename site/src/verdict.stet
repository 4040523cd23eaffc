// How a comparison is put into words, in the banner and on the badges.
import icons { Icon }
import ./cause { cause, measure }
import ./change { Change }
import ./comparison { Comparison, Verdict }
import ./layer { Layer, all_layers }
import ./raster { pixel_count }
import ./studio

pub view Banner() {
  live verdict = studio.verdict
  live is_tidying = studio.change?.is_tidying() else false
  live covered = studio.change?.covered_count() else 0

  <section
    class="banner verdict-{@verdict.name}"
    class.refused={studio.subject is :refusal(_, _)}
    aria-label="Verdict"
    tabindex="-1"
  >
    <div role="status">
      <p class="subject">{subject()}</p>
      <h2>
        if studio.subject is :refusal(_, obstacle) {
          <Icon name={icons.ban}/>"Can't merge: {how_hidden(obstacle)}"
        } else {
          <VerdictIcon verdict={@verdict}/>{headline(@verdict, studio.comparison, @is_tidying)}
        }
      </h2>
    </div>
    if studio.subject is :preview(_) and @is_tidying {
      <div class="buttons">
        <button class="ghost" on.click={studio.show_last_step()}>"Cancel"</button>
        <button class.primary={@verdict == :safe} on.click={studio.apply_preview()}>
          if @verdict == :safe { "Apply" } else { "Apply anyway" }
        </button>
      </div>
    } else if studio.subject is :earlier(_) {
      <div class="buttons"><button on.click={studio.show_last_step()}>"Back to today"</button></div>
    }
    <p class="cause">
      if studio.change is some(change) and change.rounds > 0 {
        <strong>{tally(change)}</strong>" "
      }
      {reason()}
      if @covered > 0 {
        <strong>
          " Layers above it cover a difference of {@covered.with_noun("pixel", "pixels")}."
        </strong>
      }
    </p>
  </section>
}

fn subject() -> Text {
  if studio.subject == :since_start { return "Since the start" }
  if studio.subject is :refusal(step, _) { return "Refused: {step.title(studio.layers)}" }
  change = studio.change else return "Nothing has been done yet"
  when = match studio.subject {
    :last_step => "Last step"
    :earlier(index) => "Earlier step {index + 1}"
    else => "Preview"
  }

  "{when}: {change.title()}"
}

// What Merge all did, as in "17 → 7 layers, in 2 rounds."
fn tally(change: Change) -> Text {
  before = all_layers(change.comparison.before.layers).size
  after = all_layers(change.comparison.after.layers).size.with_noun("layer", "layers")
  "{before} → {after}, in {change.rounds.with_noun("round", "rounds")}."
}

fn reason() -> Text {
  if studio.subject is :refusal(_, obstacle) {
    return "Hidden paint is never merged. {how_to_show(obstacle)}"
  }

  change = studio.change else return measure(studio.comparison)
  supposing = studio.supposing else return cause(change)
  "Today's picture matches, but not {supposing}. {cause(change)}"
}

pub fn how_hidden(layer: Layer) -> Text {
  "{layer.name} is {if layer.is_visible { "at 0% opacity" } else { "switched off" }}"
}

pub fn how_to_show(layer: Layer) -> Text {
  if layer.is_visible { "Raise its opacity first." } else { "Show {layer.name} first." }
}

fn headline(verdict: Verdict, comparison: Comparison, is_tidying: Bool) -> Text {
  (count, total) = (comparison.changed.size, pixel_count.with_commas())
  share = "{count.with_commas()} of {total} pixels"
  differing = "{share} {if count == 1 { "differs" } else { "differ" }}"
  match (verdict, is_tidying) {
    (:safe, true) => "Safe: all {total} pixels match"
    (:safe, false) => "All {total} pixels match"
    (:faint, true) => "Not quite: {differing}"
    (:faint, false) => "{differing} faintly"
    (:changed, true) => "Not safe: {differing}"
    (:changed, false) => differing
    (:only_while_hidden, _) => "Only while hidden: {share} would differ"
  }
}

pub view Badge(verdict: Verdict, comparison: Comparison, safe_word: Str = "Safe") {
  <span class="chip verdict-{verdict.name}">
    <VerdictIcon verdict={verdict}/>
    if verdict == :safe { {safe_word} } else { "{comparison.changed.size.with_commas()}" }
  </span>
}

// A count of changed pixels that's no cause for alarm.
pub view PlainCount(comparison: Comparison) {
  <span class="chip plain-count">"{comparison.changed.size.with_commas()}"</span>
}

// A badge's meaning, for those who can't see it.
pub fn short_verdict(change: Change) -> Text {
  count = change.evidence().changed.size.with_noun("pixel", "pixels")
  match change.verdict() {
    :safe => "safe"
    :faint | :changed => "changes {count}"
    :only_while_hidden => "only while hidden, would change {count}"
  }
}

view VerdictIcon(verdict: Verdict) {
  match verdict {
    :safe => <Icon name={icons.check}/>
    :faint => <Icon name={icons.equal_approximately}/>
    :changed => <Icon name={icons.triangle_alert}/>
    :only_while_hidden => <Icon name={icons.eye_off}/>
  }
}
