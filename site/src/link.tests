import ./acts { Acts, step_for }
import ./cause { cause }
import ./entry { Patch }
import ./old_links { first_version_steps }
import ./run { Run }
import ./samples { top_level }
import ./step { Step }

pub fn work_with(steps: [Step], scene: Scene = :lighthouse, variation: Int = 1) -> Work {
  Work { scene, variation, steps: steps.map(step => save(step)) }
}

fn lighthouse(steps: [Step]) -> Text { write(work_with(steps)) }

fn switching_sea(count: Int) -> List<Step> {
  List.filled_by(count, index => Step.set(top_level(1, 2), :visible(index % 2 == 1)))
}

test "a link gives back the very session that it was made from" (
  scene: Scene,
  repaints: u8,
  acts: Acts,
) {
  set_time_limit(240s)
  var session = Session(scene, if scene == :blank { 1 } else { Int(repaints) + 1 })
  for act in acts {
    session = session.after(step_for(session.picture.layers, act)) else continue
  }

  expect open(write(work_of(session))) == session
}

test "a link that's cut short anywhere, or has any character changed or added, is damaged" {
  text = lighthouse(
    first_version_steps()
      + [:merge_all(:before_last_look), :build(top_level(0, 1), :duplicate), :merge_all(:current)]
  )
  expect open(text)?.changes.size == 18
  for size in 0..text.size {
    expect open(text[..size]) is none
    for other in ["A", "B", "_", "é"] {
      slipped = text[..size] + other + text[size + 1..]
      expect slipped == text or open(slipped) is none
    }
  }

  expect open(text + each("A", "AA", "AAAA", "=", " ")) is none
}

test "one step that the page would refuse spoils the whole link" {
  dot = Patch { color: 0, x: 0, y: 0, width: 1, height: 1 }
  refused: List<Step> = [
    // Storm is switched off.
    :merge(top_level(8, 10)),
    :ungroup(top_level(9, 10)),
    // These layers aren't there.
    :set(top_level(11, 12), :visible(false)),
    :build(Run { path: [11], from: 0, to: 1 }, :delete),
    :build(Run { path: [1], from: 0, to: 0 }, :add(dot)),
    :move(99, none, none),
    :move(1, 99, none),
    :move(1, none, 99),
    // These are of the wrong kind or number.
    :merge(top_level(2, 3)),
    :ungroup(top_level(2, 3)),
    :group(top_level(2, 2), :private),
    :set(top_level(0, 1), :blend(:add)),
    :set(top_level(1, 3), :opacity(5)),
    :build(top_level(1, 3), :delete),
    :build(top_level(1, 2), :add(dot)),
    :move(1, 1, none),
    // This does nothing.
    :set(top_level(2, 3), :visible(true)),
  ]
  expect open(lighthouse(switching_sea(1))) is not none
  for step in refused { expect open(lighthouse(switching_sea(1) + [step])) is none }
}

test "a link can't pass the limit on layers, or name a variation that there isn't" {
  copies = List.filled(16, Step.build(top_level(0, 1), :duplicate))
  expect open(lighthouse(copies[..15])) is not none and open(lighthouse(copies)) is none
  (scene, variation) = each((Scene.lemons, 0), (Scene.lemons, -1), (Scene.blank, 2))
  expect open(write(Work { scene, variation, steps: [] })) is none
}

// A link with some of its bytes replaced, and a checksum to match.
fn forged(take step: Step, honest: [u8], swapped: [u8]) -> Text {
  original = bytes.encode(work_with([step]))
  expect original.contains(honest)
  body = original.replace(honest, swapped)
  prefix + codec.base64_url(concat([crc.crc32(0, body).be_bytes(), body]))
}

test "a forged link can't bring a name or a rectangle that the page would refuse" {
  naming = Step.build(top_level(1, 2), :rename("é".repeat(40)))
  expect open(forged(naming, "é", "ü")) is not none
  expect open(forged(naming, "é", each("ab", "\u{a0}"))) is none

  adding = Step.build(top_level(0, 0), :add(Patch { color: 0, x: 80, y: 0, width: 15, height: 1 }))
  expect open(forged(adding, [15], [16])) is not none
  expect open(forged(adding, [15], [each(u8(0), 17)])) is none
}

test "a link holds the first 200 steps, in under 8,000 characters, and one with more is damaged" {
  set_time_limit(120s)
  text = lighthouse(switching_sea(200))
  full = open(text) else panic("200 steps fit")
  expect full.changes.size == 200 and text.size < 7900
  expect write(work_of(full.after(:start_here) else panic("work goes on"))) == text
  expect open(lighthouse(switching_sea(201))) is none
}

test "whatever step a link has, it's refused or can be put into words" (scene: Scene, step: Step) {
  set_time_limit(120s)
  session = open(write(work_with([step], scene))) else return
  expect session.last_change() is some(change) and change.title() != "" and cause(change) != ""
}
