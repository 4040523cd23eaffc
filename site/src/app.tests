import test_tabs { css, open_tab, role }
import ./driver { cause_line, drawn_color, headline, picture, since_start, subject }

with test_tabs

// The tower's red stripe is at (72, 26), where no other layer touches it.
const stripe_red = "#d8404a"

test "README.md's example runs as shown" {
  set_time_limit(120s)
  tab = open_tab("/")
  expect subject(tab) == "Preview: Merge Light into Lighthouse"
  expect headline(tab) == "Not safe: 919 of 6,144 pixels differ"
  expect tab.texts(cause_line)
    == ["“Beam” is set to Add, but a merged layer has only one blend, and this one's is Normal."]
  tab.click(role(:tab, "Difference"))
  expect tab.name_of(picture) == "Difference"
  expect tab.has_text(css(".summary"), "Pixel (47, 12) goes from #eae6f0 to #6e6251")

  tab.click("Cancel")
  expect tab.count(css(".suggestions .choice")) == 3
  tab.click("Merge all")
  expect headline(tab) == "Safe: all 6,144 pixels match"
  expect tab.has_text(cause_line, "22 → 16 layers, in 2 rounds.")

  tab.click("Copy link")
  address = "/#work=hS4-vYPhVQGdcOsBYcA-WMDyVQ"
  expect tab.copied() is some(copied) and copied.ends_with(address)
  stranger = open_tab(address, browser: "stranger")
  expect since_start(stranger) == "Since the start 22 → 16 layers Same"
  stranger.click("Undo")
  expect since_start(stranger) == "Since the start 22 → 22 layers Same"
}

test "hiding a layer takes it out of the picture, and Undo and Redo follow" {
  tab = open_tab("/")
  expect tab.is_disabled("Undo") and drawn_color(tab, picture, 72, 26) == stripe_red
  tab.click("Hide Lighthouse")
  expect drawn_color(tab, picture, 72, 26) != stripe_red
  tab.click("Undo")
  expect tab.is_disabled("Undo") and drawn_color(tab, picture, 72, 26) == stripe_red
  tab.click("Redo")
  expect tab.is_disabled("Redo") and tab.is_visible("Show Lighthouse")
}

test "clicking and typing at random never breaks the page" {
  set_time_limit(240s)
  open_tab("/").run_random_steps(60)
}
