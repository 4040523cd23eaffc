import test_tabs { open_tab }
import ./driver { headline, merge_down, row, since_start, since_start_button, subject }

with test_tabs

test "a safe step doesn't hide an earlier change from the comparison with the start" {
  tab = open_tab("/")
  tab.click("Hide Tower shade")
  tab.click(merge_down("Boat"))
  tab.click("Apply")
  expect headline(tab) == "Safe: all 6,144 pixels match"
  expect since_start(tab) == "Since the start 22 → 21 layers 78"
  tab.click(since_start_button)
  expect subject(tab) == "Since the start" and headline(tab) == "78 of 6,144 pixels differ"
  tab.click(since_start_button)
  expect subject(tab) == "Last step: Merge Boat into Rocks"
}

test "Start from here is a step, after which only later changes count" {
  tab = open_tab("/")
  tab.click(row("Gulls"))
  tab.click("Delete")
  tab.click("Start from here")
  expect subject(tab) == "Last step: Start from here" and headline(tab) == "All 6,144 pixels match"
  expect since_start(tab) == "Since the start 21 → 21 layers Same"
  tab.click("Hide Tower shade")
  expect since_start(tab) == "Since the start 21 → 21 layers 78"
  tab.click("Undo")
  tab.click("Undo")
  expect since_start(tab) == "Since the start 22 → 21 layers 15"
}
