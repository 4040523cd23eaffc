import test_tabs { css, open_tab, role }
import ./driver { row, row_names, subject }

with test_tabs

test "the keys preview, apply, undo and redo a merge" {
  tab = open_tab("/")
  tab.click(row("Gulls"))
  tab.press("ctrl+e")
  expect subject(tab) == "Preview: Merge Gulls into Boat"
  tab.press("ctrl+enter")
  tab.press("ctrl+enter")
  expect not row_names(tab).has("Gulls")
  tab.press("ctrl+z")
  expect row_names(tab).has("Gulls") and tab.is_disabled("Undo")
  tab.press("ctrl+shift+z")
  expect not row_names(tab).has("Gulls")
}

test "Escape cancels a preview, and the lowest layer has nothing to merge with" {
  tab = open_tab("/")
  tab.click(row("Dusk"))
  tab.press("ctrl+g")
  expect subject(tab) == "Preview: Group Dusk privately"
  tab.press("escape")
  tab.press("ctrl+e")
  expect subject(tab) == "Nothing has been done yet"
}

test "closing the help leaves the preview as it was" {
  tab = open_tab("/")
  tab.press("?")
  expect tab.has_text(role(:dialog), "Apply the preview")
  tab.press("escape")
  expect tab.count(role(:dialog)) == 0 and tab.is_visible("Apply anyway")
  tab.click("Help")
  tab.click("Close")
  expect tab.count(role(:dialog)) == 0
}

test "the help's key works after a click on a row" {
  tab = open_tab("/")
  tab.click(row("Boat"))
  tab.press("?")
  expect tab.count(role(:dialog)) == 1
}
