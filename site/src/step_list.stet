// The Steps panel: every step since the scene began, each with the verdict that it had then.
import ./change { Change }
import ./studio
import ./verdict { Badge, PlainCount }

pub view Steps() {
  live first_wrong = studio.session.first_to_go_wrong()

  <section class="panel steps" aria-label="Steps" tabindex="-1">
    <h2>"Steps"</h2>
    if studio.session.changes.is_empty() {
      <p class="muted">"Each step that you take is listed here, to look at again."</p>
    }
    <ol class="choices">
      for index, change in studio.session.changes key index {
        <li><StepRow index={index} change={change} is_first_wrong={@first_wrong == index}/></li>
      }
    </ol>
  </section>
}

view StepRow(index: Size, change: Frozen<Change>, is_first_wrong: Bool) {
  live verdict = change.verdict()

  <button
    class="plain choice"
    aria-pressed={studio.subject == :earlier(index)}
    on.click={studio.show_earlier_step(index)}
  >
    <span class="choice-title"><span class="muted">"{index + 1}. "</span>{change.title()}</span>
    if not change.is_tidying() and @verdict != :safe {
      <PlainCount comparison={change.evidence()}/>
    } else if change.step != :start_here {
      <Badge
        verdict={@verdict}
        comparison={change.evidence()}
        safe_word={if change.is_tidying() { "Safe" } else { "Same" }}
      />
    }
    if @verdict == :only_while_hidden { <small>"Only while hidden"</small> }
    if is_first_wrong { <strong class="first-wrong">"First to go wrong"</strong> }
  </button>
}
