// Links that earlier versions of the page wrote. People keep them, so each has to open as it did.
import test_tabs { open_tab }
import ./driver { cause_line, link_to, reported_rows, row_names, since_start, step_row, step_rows }
import ./entry { Patch }
import ./link { work_of, work_with }
import ./run { Run }
import ./samples { top_level }
import ./step { Step }

with test_tabs

// The Lighthouse after Merge all, from when that made one round.
pub const one_round_link = "/#work=5rdyq4PhVQGdcOsBYcCcFcDyVQ"

// Hide Sea, Merge all and Show Sea, from before there was a last look.
const hidden_sea_link =
  "/#work=6eJ3JoPhVQGdcOsBY8IkwYNhCrgVsckCAUDBW80AwPFZwiTBg2EKuBWxyQIBQMFbzQHA8lU"

// One step of each kind that the first version of the page had.
pub fn first_version_steps() -> List<Step> {
  [
    :merge_all(:before_rounds),
    :set(top_level(1, 2), :visible(false)),
    :set(top_level(2, 3), :opacity(35)),
    :set(top_level(2, 3), :blend(:overlay)),
    :set(top_level(2, 3), :mask(:fade_right)),
    :set(top_level(0, 1), :grouping(:private)),
    :group(Run { path: [7], from: 0, to: 1 }, :private),
    :merge(Run { path: [6], from: 0, to: 2 }),
    :ungroup(top_level(6, 7)),
    :move(6, 1, 2),
    :start_here,
    :build(top_level(0, 0), :add(Patch { color: 0x3366cc, x: 1, y: 2, width: 3, height: 4 })),
    :build(top_level(0, 1), :duplicate),
    :build(top_level(1, 2), :rename("<b>50% & #1?/é</b>")),
    :build(top_level(0, 1), :delete),
  ]
}

// The link opens with just these steps, and is written again character for character.
fn expect_steps(text: Str, steps: [Step]) {
  expect link.open(text).map(session => work_of(session)) == work_with(steps)
  expect link.write(work_with(steps)) == text
}

test "a link that the first version wrote still has the same steps" {
  pieces = [
    "work=adAhtoPhVQGdcOsBb8CcFcIkwYNhCrgVsckCAUDBW80AwiTBg2EKuBWxyQMCQMGkGxgjwiTBg2EKuBWxyQM",
    "CQMFkS8Bm9cIkwYNhCrgVsckDAkDBHqLAqHTCJMGDYQq4FbHJAQBAwa9dwMdvwjVBg2EKuBWxyQEAQQfAx2_BUf-",
    "DYQq4FbHJAgBBBsEtnYNhCrgVsckHBkDDXxgGAQLA1ArCODGDYQq4FbHJAABAwU0phSZf_26LrfiymPsazGYzBAE",
    "CA8I4MYNhCrgVsckBAEDAeBHCODGDYQq4FbHJAgFAwSE2UzxiPjUwJSAmICMxPy_DqTwvYj7CODGDYQq4FbHJAQB",
    "AwIgjwPJV",
  ]
  expect_steps(pieces.join(""), first_version_steps())
}

test "a link that was written with Merge all's rounds still has that step" {
  expect_steps("work=Vtcm0oPhVQGdcOsBYcDxWcDyVQ", [:merge_all(:before_last_look)])
}

test "a link that was written with Merge all's last look still has that step" {
  expect_steps("work=hS4-vYPhVQGdcOsBYcA-WMDyVQ", [:merge_all(:current)])
}

test "a link from when Merge all made one round gives back the layers and steps that it had" {
  set_time_limit(120s)
  address = "/#work=WefIZoPhVQGdcOsBZcCcFcIkwYNhCrgVsckCAUDBW80AwjVBg2EKuBWxyQEAQQfAx2_BUf-DYQq4FbH"
    + "JAgBBBsFR_4NhCrgVsckCAEEAwPJV"
  tab = open_tab(address)
  expect step_rows(tab) == reported_rows and tab.address() == address
  expect since_start(tab) == "Since the start 22 → 16 layers 1,726"
  expect row_names(tab).last_items(9)
    == ["Beam", "Lighthouse", "Rocks", "Shadows", "Glitter", "Sea", "Sky", "Clouds", "Dusk"]

  for _ in 0..4 { tab.click("Undo") }
  tab.reload()
  expect since_start(tab) == "Since the start 22 → 17 layers Same"
  expect tab.has_text(cause_line, "22 → 17 layers, in 1 round.")

  // A press today finishes the job.
  tab.click("Merge all")
  expect tab.has_text(cause_line, "17 → 16 layers, in 1 round.")
  expect tab.address() == link_to([:merge_all(:before_rounds), :merge_all(:current)])
}

test "a link from before the last look keeps the merges that its Merge all made, and stays Safe" {
  set_time_limit(120s)
  tab = open_tab(hidden_sea_link)
  expect step_rows(tab)
    == ["1. Hide Sea 1,702", "2. Make all the suggested merges Safe", "3. Show Sea 2,045"]
  expect since_start(tab) == "Since the start 22 → 16 layers 343"
    and tab.address() == hidden_sea_link
  expect row_names(tab).last_items(9)
    == ["Beam", "Boat", "Shadows", "Glitter", "Sea", "Sky", "Clouds", "Sun", "Dusk"]
  tab.click(step_row(2))
  expect tab.texts(cause_line) == [
    "22 → 16 layers, in 2 rounds. Both pictures were drawn in full, and every pixel was compared.",
  ]
}

test "the other steps of a link from before the last look are given one" {
  set_time_limit(120s)
  tab = open_tab(
    "/#work=pSLzF4PhVQGdcOsBY8IkwYNhCrgVsckCAUDBW80Aw18YB-ABwiTBg2EKuBWxyQMCQMFbzQHA8lU"
  )
  expect since_start(tab) == "Since the start 22 → 22 layers 207"
  expect step_rows(tab)[..2]
    == ["1. Hide Sea 1,702", "2. Move Glitter above Sky 207 Only while hidden First to go wrong"]
  expect step_rows(tab) is [_, _, last] and last.starts_with("3. Show Sea ")
}

test "today's Merge all goes on from an old one, and the new link keeps each as it was" {
  set_time_limit(120s)
  tab = open_tab(one_round_link)
  tab.click("Merge all")
  expect tab.has_text(cause_line, "17 → 16 layers, in 1 round.")
  expect step_rows(tab)
    == ["1. Make all the suggested merges Safe", "2. Make all the suggested merges Safe"]
  expect tab.address() == "/#work=-_yALoPhVQGdcOsBYsCcFcA-WMDyVQ"

  tab.reload()
  tab.click(step_row(1))
  expect tab.has_text(cause_line, "22 → 17 layers, in 1 round.")
  expect since_start(tab) == "Since the start 22 → 16 layers Same"
}

test "Redo brings an old Merge all back with its very link, and a fresh press is today's" {
  set_time_limit(120s)
  tab = open_tab(one_round_link)
  tab.click("Undo")
  expect since_start(tab) == "Since the start 22 → 22 layers Same" and tab.address() == "/"
  tab.click("Redo")
  expect since_start(tab) == "Since the start 22 → 17 layers Same"
    and tab.address() == one_round_link
  for button in ["Undo", "Merge all"] { tab.click(button) }
  expect since_start(tab) == "Since the start 22 → 16 layers Same"
  expect tab.address() == "/#work=hS4-vYPhVQGdcOsBYcA-WMDyVQ"
}

test "a Merge all from before the last look is given one if it's undone and pressed again" {
  set_time_limit(120s)
  tab = open_tab(hidden_sea_link)
  for _ in 0..2 { tab.click("Undo") }
  expect step_rows(tab) == ["1. Hide Sea 1,702"]
  for button in ["Merge all", "Show Sea"] { tab.click(button) }
  expect step_rows(tab)
    == ["1. Hide Sea 1,702", "2. Make all the suggested merges Safe", "3. Show Sea 1,702"]
  expect since_start(tab) == "Since the start 22 → 16 layers Same"
  expect tab.address()
    == "/#work=LwGO8IPhVQGdcOsBY8IkwYNhCrgVsckCAUDBW80AwD5YwiTBg2EKuBWxyQIBQMFbzQHA8lU"
}
