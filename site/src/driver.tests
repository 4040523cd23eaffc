// Steps and questions that the page tests share.
import test_tabs { BrowserTab, css, open_blank_tab }
import ./color { Color }
import ./link { work_with }
import ./scene { Scene }
import ./step { Step }

pub const picture = css("#picture")

// It lies over the picture, and takes the clicks.
pub const picture_overlay = css(".picture svg")

pub const cause_line = css(".cause")
pub const notice = css(".alert")
pub const since_start_button = css(".progress .choice")

// The default size is the one that `open_tab` gives.
pub fn open_in_window(
  address: Str,
  width: Int = 1280,
  height: Int = 800,
  has_touch: Bool = false,
) -> BrowserTab {
  tab = open_blank_tab()
  if has_touch { tab.add_touch_screen() }
  tab.resize(width, height)
  tab.visit(address)
  tab
}

pub fn row(name: Str) -> Text { css(".layer-name", text: name) }

pub fn row_names(tab: BrowserTab) -> List<Text> { tab.texts(css(".layer-name")) }

// Drags a row to a part of another, where 0 is that row's top edge and 1 is its bottom.
pub fn drag_row(tab: BrowserTab, name: Str, onto: Str, part: F64) {
  height = tab.bounding_box(row(onto)).height
  tab.hover(row(name))
  tab.pointer_down()
  tab.point_at(row(name), 20.0, 0.0)
  tab.point_at(row(onto), 10.0, height / 2.0 + (part - 0.5) * 26.0)
  tab.pointer_up()
}

// The color that a canvas shows for one of the picture's pixels.
pub fn drawn_color(tab: BrowserTab, canvas: Str, x: Int, y: Int) -> Text {
  box = tab.bounding_box(canvas)
  found =
    tab.color_at(canvas, (F64(x) + 0.5) * box.width / 96.0, (F64(y) + 0.5) * box.height / 64.0)
  Color { red: u8(found.r), green: u8(found.g), blue: u8(found.b) }.hex()
}

pub fn headline(tab: BrowserTab) -> Text { tab.texts(css(".banner h2")).join("") }

// The badge that goes with the banner's verdict: "Safe", or how many pixels differ.
pub fn banner_as_badge(tab: BrowserTab) -> Text {
  words = headline(tab)
  (verdict, rest) = words.cut_text(": ")
  if verdict == "Safe" { verdict } else { (rest else verdict).cut(' ').0 }
}

pub fn subject(tab: BrowserTab) -> Text { tab.texts(css(".banner .subject")).join("") }

// The badge on a layer's row, which previews merging it down.
pub fn merge_down(name: Str) -> Text {
  css(".merge-down[aria-label^='Preview: Merge {name} into']")
}

pub fn set_opacity(tab: BrowserTab, name: Str, percent: Int) {
  tab.click(row(name))
  tab.type("Opacity", "{percent}")
}

pub fn choice(title: Str) -> Text { css(".options .choice-title", text: title) }

// `rectangle` has the x, y, width and height to type, or nothing for the whole picture.
pub fn add_layer(tab: BrowserTab, color: Str, rectangle: [Int] = []) {
  tab.click("Add layer")
  tab.type("Color", color)
  for index, number in rectangle {
    tab.type(["Left (x)", "Top (y)", "Width", "Height"][index], "{number}")
  }

  tab.click("Add")
}

// Renames the selected layer.
pub fn rename(tab: BrowserTab, name: Str) {
  tab.click("Rename")
  tab.type("Name", name)
  tab.click("Save")
}

pub fn selected(tab: BrowserTab) -> Text { tab.texts(css(".settings h2")).join("") }

pub fn since_start(tab: BrowserTab) -> Text { tab.texts(since_start_button).join("") }

pub fn step_rows(tab: BrowserTab) -> List<Text> { tab.texts(css(".steps .choice")) }

pub fn step_row(number: Int) -> Text { css(".steps li:nth-child({number}) .choice") }

// The five steps of an artist's report on the lighthouse, and how Steps lists them.
pub fn take_reported_steps(tab: BrowserTab) {
  for target in ["Merge all", "Hide Sea", row("Storm"), row("Gloom")] { tab.click(target) }
  for target in [choice("Group Gloom privately"), merge_down("Halo"), merge_down("Sun")] {
    tab.click(target)
    tab.click("Apply anyway")
  }
}

pub const reported_rows: List<Text> = [
  "1. Make all the suggested merges Safe",
  "2. Hide Sea 1,702",
  "3. Group Gloom privately 4,681 Only while hidden First to go wrong",
  "4. Merge Halo into Beam 24",
  "5. Merge Sun into Dusk 587",
]

pub fn link_to(steps: [Step], scene: Scene = :lighthouse, variation: Int = 1) -> Text {
  "/#{link.write(work_with(steps, scene, variation))}"
}
