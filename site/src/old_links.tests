// Links that earlier versions of the page wrote. People keep them, so each has to open as it did.
import test_tabs { open_tab }
import ./driver { cause_line, progress, step_row, step_rows }

with test_tabs

// The Lighthouse after Merge all, from when that made one round.
const one_round_link = "/#work=5rdyq4PhVQGdcOsBYcCcFcDyVQ"

// Hide Sea, Merge all and Show Sea, from before there was a last look.
const hidden_sea_link =
  "/#work=6eJ3JoPhVQGdcOsBY8IkwYNhCrgVsckCAUDBW80AwPFZwiTBg2EKuBWxyQIBQMFbzQHA8lU"

test "today's Merge all goes on from an old one, and the new link keeps each as it was" {
  set_time_limit(120s)
  tab = open_tab(one_round_link)
  tab.click("Merge all")
  expect tab.has_text(cause_line, "17 → 16 layers, in 1 round.")
  expect step_rows(tab)
    == ["1. Make all the suggested merges Safe", "2. Make all the suggested merges Safe"]
  expect tab.address() == "/#work=-_yALoPhVQGdcOsBYsCcFcA-WMDyVQ"

  tab.reload()
  tab.click(step_row(1))
  expect tab.has_text(cause_line, "22 → 17 layers, in 1 round.")
  expect progress(tab) == "Since the start 22 → 16 layers Same"
}

test "Redo brings an old Merge all back with its very link, and a fresh press is today's" {
  set_time_limit(120s)
  tab = open_tab(one_round_link)
  tab.click("Undo")
  expect progress(tab) == "Since the start 22 → 22 layers Same" and tab.address() == "/"
  tab.click("Redo")
  expect progress(tab) == "Since the start 22 → 17 layers Same" and tab.address() == one_round_link
  for button in ["Undo", "Merge all"] { tab.click(button) }
  expect progress(tab) == "Since the start 22 → 16 layers Same"
  expect tab.address() == "/#work=hS4-vYPhVQGdcOsBYcA-WMDyVQ"
}

test "a Merge all from before the last look is given one if it's undone and pressed again" {
  set_time_limit(120s)
  tab = open_tab(hidden_sea_link)
  for _ in 0..2 { tab.click("Undo") }
  expect step_rows(tab) == ["1. Hide Sea 1,702"]
  for button in ["Merge all", "Show Sea"] { tab.click(button) }
  expect step_rows(tab)
    == ["1. Hide Sea 1,702", "2. Make all the suggested merges Safe", "3. Show Sea 1,702"]
  expect progress(tab) == "Since the start 22 → 16 layers Same"
  expect tab.address()
    == "/#work=LwGO8IPhVQGdcOsBY8IkwYNhCrgVsckCAUDBW80AwD5YwiTBg2EKuBWxyQIBQMFbzQHA8lU"
}
