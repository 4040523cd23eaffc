import test_tabs { BrowserTab, css, open_tab }
import ./driver {
  add_layer, headline, link_to, merge_down, notice, rename, reported_rows, row, row_names, selected,
  since_start, step_row, step_rows, subject, take_reported_steps,
}
import ./run { Run }
import ./samples { top_level }
import ./step { Step }

with test_tabs

fn copied_address(tab: BrowserTab) -> Text {
  tab.click("Copy link")
  copied = tab.copied() else panic("nothing was copied")
  expect copied.starts_with("http") and copied.ends_with(tab.address())
  expect tab.has_text(css(".toasts"), "The link was copied.")
  tab.address()
}

// A test's tab only opens an address that starts with one slash, and the browser drops the "/.".
fn open_at(address: Str, browser: Str = "tab") -> BrowserTab { open_tab("/.{address}", browser) }

fn passed_on(tab: BrowserTab) -> BrowserTab { open_at(copied_address(tab), browser: "stranger") }

const sea = top_level(1, 2)

fn expect_untouched(tab: BrowserTab) {
  expect since_start(tab) == "Since the start 22 → 22 layers Same" and step_rows(tab).is_empty()
  expect tab.is_disabled("Undo") and headline(tab) == "Not safe: 919 of 6,144 pixels differ"
}

test "a link opens the same layers and steps in another browser, and Undo goes back through them" {
  set_time_limit(120s)
  first = open_tab("/")
  take_reported_steps(first)
  whole = first.address()[2..]
  for size in 0..whole.size { expect link.open(whole[..size]) is none }
  tab = passed_on(first)
  expect step_rows(tab) == reported_rows and subject(tab) == "Last step: Merge Sun into Dusk"
  expect since_start(tab) == "Since the start 22 → 15 layers 1,726" and selected(tab) == ""
  tab.click(row("Storm"))
  expect row_names(tab) == row_names(first)

  for _ in 0..2 { tab.click("Undo") }
  tab.reload()
  expect step_rows(tab) == reported_rows[..3] and tab.is_disabled("Redo")
  for _ in 0..3 { tab.click("Undo") }
  expect since_start(tab) == "Since the start 22 → 22 layers Same" and step_rows(tab).is_empty()
  expect tab.is_disabled("Undo") and tab.address() == "/"
}

test "a link keeps the variation, but not the scenes before it" {
  set_time_limit(120s)
  first = open_tab("/")
  for button in ["Lemons", "Repaint", "Repaint"] { first.click(button) }
  tab = passed_on(first)
  expect tab.address() == link_to([], scene: :lemons, variation: 3) and tab.is_disabled("Undo")
  expect tab.texts(css(".merge-down")) == first.texts(css(".merge-down"))
  first.click("Undo")
  expect tab.texts(css(".merge-down")) != first.texts(css(".merge-down"))
}

test "a copy's own switch is still its own after a reload" {
  set_time_limit(120s)
  tab = open_tab("/")
  for target in [row("Storm"), "Duplicate", row("Storm"), "Delete", "Undo", row("Storm copy")] {
    tab.click(target)
  }

  tab.click(
    css("[role=treeitem]:has([aria-label='Show Storm copy']) + * + * [aria-label='Show Lightning']")
  )
  tab.reload()
  for name in ["Storm copy", "Storm"] { tab.click(row(name)) }
  expect tab.count("Hide Lightning") == 1 and tab.count("Show Lightning") == 1
  expect tab.bounding_box("Hide Lightning").y < tab.bounding_box("Show Storm").y
}

test "any name comes through a link as plain text, and an earlier step keeps its title" {
  set_time_limit(120s)
  name = "<b>50% & #1?/é</b>"
  first = open_tab("/")
  first.click(merge_down("Gulls"))
  first.click("Apply")
  rename(first, " {name} ")
  for tab in [first, passed_on(first)] {
    expect row_names(tab)[8] == name
    expect step_rows(tab) == ["1. Merge Gulls into Boat Safe", "2. Rename Boat to {name} Same"]
  }
}

test "a damaged link says so, and opens none of its work" {
  set_time_limit(240s)
  whole = link_to([:set(sea, :visible(false)), :start_here])
  for address in [
    whole[..3],
    whole[..7],
    whole[..40],
    whole[..whole.size - 1],
    "/#work=%E0%",
    link_to([:set(sea, :visible(false)), :merge(top_level(8, 10))]),
    link_to([:set(Run { path: [1 << 55], from: 0, to: 1 }, :visible(false))]),
    link_to([:move(Int.max_value(), none, none)]),
  ] {
    tab = open_tab(address)
    expect tab.has_text(notice, "This link is damaged")
    expect_untouched(tab)
    tab.close()
  }
}

test "the plain address has no complaint, and a step puts an end to one" {
  set_time_limit(120s)
  tab = open_tab("/")
  expect_untouched(tab)
  expect tab.count(notice) == 0 and copied_address(tab) == "/"
  tab.visit("/#work=")
  expect tab.count(notice) == 1 and tab.address() == "/#work="
  tab.click("Hide Sea")
  expect tab.count(notice) == 0 and tab.address() == link_to([:set(sea, :visible(false))])
}

test "a backslash in the query, or a second slash in the path, doesn't lose the work" {
  set_time_limit(240s)
  first = open_at(each(`/?q=a\b`, "//"))
  for button in ["Hide Sea", "Merge all"] { first.click(button) }
  first.reload()
  for tab in [first, passed_on(first)] {
    expect step_rows(tab).size == 2
      and since_start(tab).starts_with("Since the start 22 → 16 layers")
    tab.click("Show Sea")
    tab.reload()
    expect step_rows(tab).size == 3 and since_start(tab) == "Since the start 22 → 16 layers Same"
  }
}

// It has every printable character of ASCII that doesn't end a path or a query.
fn odd_text() -> Text {
  List
    .filled_by(95, index => "{Char(u8(32 + index))}")
    .filter(it => it != "#" and it != "?")
    .join("")
}

test "whatever the path and the query, the work goes after them and they stay as they are" {
  set_time_limit(400s)
  path = each("/", "///", "//other.test/", "/a//{odd_text()}é")
  tab = open_at(path + each("", "?{odd_text()}?é%E0"))
  place = tab.address()
  for button in ["Blank", "Start from here"] { tab.click(button) }
  expect copied_address(tab) == place + link_to([:start_here], scene: :blank)[1..]
  tab.reload()
  expect step_rows(tab) == ["1. Start from here"]
  tab.click("Lighthouse")
  expect tab.address() == place
}

test "steps add nothing to Back, and a link that's pasted over the work is opened" {
  set_time_limit(120s)
  tab = open_tab(link_to([:start_here]))
  tab.visit(link_to([], scene: :blank))
  expect row_names(tab).is_empty() and tab.is_disabled("Undo")
  for _ in 0..2 { add_layer(tab, "#3366cc") }
  tab.back()
  expect step_rows(tab) == ["1. Start from here"]
  tab.forward()
  expect row_names(tab) == ["Layer 2", "Layer 1"]
}

test "past 200 steps work goes on, but the address keeps the first 200" {
  set_time_limit(240s)
  full = link_to(List.filled_by(200, index => Step.set(sea, :visible(index % 2 == 1))))
  tab = open_tab(full)
  expect step_rows(tab).size == 200 and tab.count(notice) == 0 and tab.is_enabled("Copy link")
  tab.click("Hide Sea")
  expect tab.is_visible("Show Sea") and tab.is_disabled("Copy link") and tab.address() == full
  expect tab.has_text(notice, "The address keeps only the first 200 steps.")
  tab.click("Undo")
  expect tab.count(notice) == 0 and copied_address(tab) == full
}

test "a link to the last variation that there can be has no Repaint to overflow" {
  tab = open_tab(link_to([], variation: Int.max_value() - 1))
  tab.click("Repaint")
  expect tab.address() == link_to([], variation: Int.max_value()) and not tab.is_visible("Repaint")
}

test "the address keeps up with steps that come as fast as they can" {
  set_time_limit(400s)
  tab = open_tab("/")
  tab.click("Blank")
  add_layer(tab, "#3366cc", [0, 0, 1, 1])
  for _ in 0..100 {
    tab.click("Hide Layer 1")
    tab.click("Show Layer 1")
  }

  // A phone's page scrolls, and the notice is in sight from anywhere on it.
  tab.resize(390, 800)
  tab.click(step_row(100))
  expect 0.0 <= tab.bounding_box(notice).y < 780.0 and not tab.overflows_horizontally(css("html"))
  tab.reload()
  expect step_rows(tab).size == 200 and subject(tab) == "Last step: Hide Layer 1"
}

test "Copy link says when the browser wouldn't copy" with Copier = Unwilling {} {
  tab = open_tab("/")
  tab.click("Copy link")
  expect tab.has_text(css(".toasts"), "The link couldn't be copied.") and tab.copied() is none
}

type Unwilling {}

Unwilling is Copier {
  fn write(self, text: Str) -> Copier.write { :refused }
}
