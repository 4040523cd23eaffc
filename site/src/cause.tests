import ./arrange { Setting }
import ./change { try_step }
import ./color { Color, rgb }
import ./comparison { Picture }
import ./layer { Grouping, Percent, all_layers }
import ./mask { Mask }
import ./samples {
  first, gray, group, hidden, orange, rivals, run_of, shadow, slate, top_level, tried_on_orange,
  wash,
}
import ./scene { Scene }
import ./step { Step }
import ./suggest { suggest }

const pair = top_level(1, 3)

fn why(layers: [Layer], take step: Step) -> Text { cause(tried_on_orange(layers, step)) }

test "a merge blames the layer whose blend is lost, and not one with no paint there" {
  glint = wash(4, gray, to: 0, blend: :screen)
  expect why([wash(2, slate, to: 5), group(5, :pass_through, [shadow(3), glint])], :merge(pair))
    == "“Layer 3” is set to Multiply, but a merged layer has only one blend, and this one's is Normal."
}

test "a merge of layers with one blend is put down to the blend, or to rounding" {
  expect why([2, 3].map(id => wash(id, slate, blend: :difference)), :merge(pair))
    .ends_with("they're mixed first, and Difference is applied once.")
  expect why([wash(2, slate, opacity: 50), wash(3, gray, opacity: 50)], :merge(pair))
    .starts_with("No channel moves by more than 1 of its 255 levels. That's too little to see")
}

test "a safe step has no cause" {
  expect why([shadow(2)], :group(first, :pass_through)).starts_with("Both pictures were drawn")
}

test "a private group shuts a blend in, and passing through lets it out" {
  shut = "“Layer 2” is set to Multiply, which can't reach out of a private group to what's beneath."
  expect why([shadow(2)], :group(first, :private)) == shut
  expect why([group(3, :pass_through, [shadow(2)])], :set(first, :grouping(:private))) == shut
  expect why([group(3, :private, [shadow(2)])], :set(first, :grouping(:pass_through)))
    == "“Layer 2” is set to Multiply, which now reaches what's beneath Group 3."
}

test "ungrouping names the setting that's lost" {
  folder = group(3, :private, [wash(2, slate)])
  folders = [
    Layer { ..folder, opacity: 40 },
    Layer { ..folder, mask: :stripes },
    Layer { ..folder, blend: :screen },
  ]
  expect folders.map(it => why([it], :ungroup(first))) == [
    "Group 3's 40% opacity is lost with the group.",
    "Group 3's mask is lost with the group.",
    "Group 3's own Screen blend no longer applies.",
  ]
}

test "a hidden layer is blamed for what it would do if it were shown" {
  expect why([hidden(shadow(2))], :group(first, :private))
    == why([shadow(2)], :group(first, :private))
  expect why([group(3, :private, [hidden(shadow(2))])], :ungroup(first))
    == "“Layer 2” is set to Multiply, which now reaches what's beneath Group 3."
}

test "a move names the layer that moved" {
  expect why([wash(2, slate)], :move(2, none, none)).starts_with("At these pixels, “Layer 2” has")
}

test "the beam is blamed for its lost light, and not the trace of vignette over it" {
  picture = Picture(Scene.lighthouse.layers(1))
  change = try_step(picture, :group(top_level(8, 11), :private)) else panic("it's new")
  expect change.title() == "Group Vignette, Storm and Light privately"
  expect cause(change).starts_with("“Beam” is set to Add")
}

test "ungrouping blames a lost blend before a slight loss of opacity" {
  folder = Layer { ..group(3, :private, [wash(2, slate)]), blend: :screen, opacity: 95 }
  expect why([folder], :ungroup(first)) == "Group 3's own Screen blend no longer applies."
}

test "a group that's made private is blamed for its own blend, and not a layer that never reached out" {
  folder = Layer { ..group(4, :pass_through, [wash(2, slate), shadow(3)]), blend: :screen }
  expect why([folder], :set(first, :grouping(:private)))
    == "Group 4's own Screen blend now applies."
}

data Coat { color: Color, blend: Blend, opacity: Percent }

data Bundle {
  coats: (Coat, Coat, Coat),
  grouping: Grouping,
  blend: Blend,
  opacity: Percent,
  mask: Mask,
}

fn Bundle.folder(self) -> Layer {
  inside = [(2, @coats.0), (3, @coats.1), (4, @coats.2)].map(
    ((id, coat)) => wash(id, coat.color, to: 300, blend: coat.blend, opacity: coat.opacity)
  )
  Layer { ..group(5, @grouping, inside), blend: @blend, opacity: @opacity, mask: @mask }
}

// What a person would change on reading a sentence that has these words.
data Advice { words: Text, id: Int, setting: Setting }

fn possible_advice(folder: Layer, change: Change) -> List<Advice> {
  kept = if change.step is :merge(_) { change.comparison.after.layers[1].blend } else { :normal }
  var advice: List<Advice> = [
    Advice { words: "“Group 5” is set to", id: 5, setting: :blend(kept) },
    Advice { words: "Group 5's own", id: 5, setting: :blend(:normal) },
  ]
  if change.step is :ungroup(_) {
    advice.push(Advice { words: "opacity is lost", id: 5, setting: :opacity(100) })
    advice.push(Advice { words: "mask is lost", id: 5, setting: :mask(:unmasked) })

    // Its layers reached what's beneath before, and still do.
    if folder.passes_through() { return advice }
  }

  advice + folder.children()
    .map(layer => Advice { words: "“{layer.name}” is set to", id: layer.id, setting: :blend(kept) })
}

// Each way to tidy a group that's just above the background, unless its paint is hidden.
fn changes_to(layers: [Layer]) -> List<Change> {
  other: Grouping = if layers[1].passes_through() { :private } else { :pass_through }
  steps: List<Step> = [
    :merge(first),
    :group(first, :private),
    :ungroup(first),
    :set(first, :grouping(other)),
  ]
  steps.filter_map(step => {
    change = try_step(Picture(layers.list()), step)
    expect (change is none) == (step is :merge(_) and all_layers(layers).any(it => it.opacity == 0))
    change
  })
}

// What the same step does once the advice has been taken.
fn Advice.followed(self, change: Change) -> Comparison {
  layers = change.comparison.before.layers
  mended = Picture(arrange.set(layers, run_of(layers, @id), @setting))
  (try_step(mended, change.step) else panic("it still does something")).comparison
}

test "whatever is blamed for a plain change has a part in it, and nothing else would help more" (
  bundle: Bundle,
) {
  set_time_limit(120s)
  folder = bundle.folder()
  for change in changes_to([wash(1, orange), folder]) {
    if change.verdict() != :changed { continue }
    pixel = change.comparison.most_changed() else panic("some pixel has changed")
    advice = possible_advice(folder, change)
    shifts_left = advice.map(it => it.followed(change).shift(pixel))
    sentence = cause(change)
    blamed = advice.find_where(it => sentence.contains(it.words))
    shift = change.comparison.shift(pixel)
    expect blamed.map(at => shifts_left[at]) == shifts_left.filter(left => left != shift).min()
  }
}

test "a faint change is put down to a setting if that alone would mend it, and else to rounding" (
  bundle: Bundle,
) {
  set_time_limit(240s)
  folder = bundle.folder()

  // Under the veil, nearly every change is faint.
  veil = wash(6, slate, opacity: 99)
  for change in changes_to([wash(1, orange), folder])
      + changes_to([wash(1, orange), folder, veil]) {
    if change.verdict() != :faint { continue }
    cures = possible_advice(folder, change).filter(it => it.followed(change).changed.is_empty())
    sentence = cause(change)
    if cures.is_empty() {
      expect sentence.ends_with("usually comes from rounding, but it isn't a match.")
    } else {
      expect cures.any(it => sentence.contains(it.words))
    }
  }
}

test "Merge all names a merge that another one made unsafe" {
  step = Step.merge_all(each(Edition.all))
  expect cause(try_step(Picture(rivals()), step) else panic("both are listed"))
    == "“Flatten Group 1” was left out, since it wasn't safe after the others."
}

test "an old link's Merge all names what it left out then, though neither merge is suggested now" {
  // These are `rivals` over a hidden black wash, with the upper one too small to cover the lower.
  (ink, dim) = (rgb(0x101010), rgb(0x787878))
  lower = group(1, :pass_through, [wash(10, ink, to: 0, blend: :lighten), wash(11, ink)])
  upper = group(2, :pass_through, [wash(20, ink, to: 0, blend: :add), wash(21, ink, to: 9)])
  shade = Layer { ..group(4, :private, [wash(3, dim), lower, upper]), blend: :lighten }
  picture = Picture([wash(5, gray), hidden(wash(6, rgb(0))), shade])
  expect try_step(picture, :merge_all(:current)) is none
  change = try_step(picture, Step.merge_all(each(Edition.before_last_look, Edition.before_rounds)))
    else panic("both were listed")
  expect change.verdict() == :safe
  expect cause(change) == "“Flatten Group 1” was left out, since it wasn't safe after the others."
}

test "after any drag, each merge that's listed for a round is either made or named as left out" {
  set_time_limit(120s)
  for scene in Scene.all {
    start = Picture(scene.layers(1))
    for moved in start.layers {
      for lower in start.layers {
        picture = try_step(start, :move(moved.id, none, lower.id))?.comparison.after else continue
        change = try_step(picture, :merge_all(:before_rounds)) else continue
        sentence = cause(change)
        promised = suggest(picture, edition: :before_rounds)
          .filter(it => not sentence.contains("“{Step.merge(it.run).title(picture.layers)}”"))
          .sum(it => it.saving())
        expect all_layers(change.comparison.after.layers).size
          == all_layers(picture.layers).size - promised
      }
    }
  }
}
