// How a comparison is put into words, in the banner and on the badges.
import icons { Icon }
import ./comparison { Comparison, Verdict }
import ./raster { pixel_count }
import ./studio

pub view Banner() {
  live verdict = studio.comparison.verdict()

  <section class="banner verdict-{@verdict.name}" aria-label="Verdict">
    <div role="status">
      <p class="subject">{subject()}</p>
      <h2><VerdictIcon verdict={@verdict}/>{headline(studio.comparison)}</h2>
    </div>
  </section>
}

fn subject() -> Text {
  change = studio.session.last_change else return "Nothing has been done yet"
  "Last step: {change.title()}"
}

fn headline(comparison: Comparison) -> Text {
  count = comparison.changed.size
  pixels = "{count.with_commas()} of {pixel_count.with_commas()} pixels"
  differ = if count == 1 { "differs" } else { "differ" }
  match comparison.verdict() {
    :safe => "Safe: all {pixel_count.with_commas()} pixels match"
    :faint => "Not quite: {pixels} {differ} faintly"
    :changed => "Not safe: {pixels} {differ}"
  }
}

view VerdictIcon(verdict: Verdict) {
  match verdict {
    :safe => <Icon name={icons.check}/>
    :faint => <Icon name={icons.equal_approximately}/>
    :changed => <Icon name={icons.triangle_alert}/>
  }
}
