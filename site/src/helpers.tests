import test_tabs { BrowserTab, TestFile, css, open_blank_tab, open_tab, role }
import ./color { Color }
import ./design { Design }
import ./dye { DyePlan, RingSize }
import ./link
import ./marks { Mark }
import ./palettes { NamedPalette, Palette }
import ./patterns { first_design }
import ./print { Patch, patches }
import ./thread as laying

// With no slack, the thread closes nothing.
pub const taut = "/?cloth=ama.10.0-kofi.10.0-bisi.10.0-tunde.10.0-nia.10.0-sefu.10.0-2-market"

// Watchers' link, as far as its palette.
pub const watchers = "ama.10.18-kofi.14.12.lob-bisi.16.8-tunde.10.16.lob-nia.12.20-sefu.16.4-2"
pub const watchers_link = "/?cloth={watchers}-market"

// Market day, with a green for dye 2 and a pale ground.
pub const own_colors = "222a80.0b5d3b.3049b8.f2247f.222a80.f6cf6e.100f35.f3e7cd"

// Its dyes all differ, so any number of them can be used.
pub fn harmattan(in_use: RingSize) -> Palette {
  all = NamedPalette.harmattan.palette()
  Palette.of(all.dyes, in_use, all.ink, all.ground) else panic("it was refused")
}

pub fn design_of(cloth: Str) -> Design { link.decode(cloth) else panic("{cloth} was refused") }

pub fn link_to(design: Design) -> Text { "/?cloth={link.encode(design)}" }

pub fn thread(tab: BrowserTab) -> Text {
  tab.attribute(css(".thread path:last-child"), "d") else panic("there's no thread")
}

// Opens the page paused, after this many throws.
pub fn open_at(throws: Int, address: Str = "/") -> BrowserTab {
  tab = open_tab(address)
  tab.set_frame_rate(10)
  tab.click("Back to the start")
  tab.type("Throws woven", "{throws}")
  tab
}

// Opens it paused at the start, on a touch screen.
pub fn open_by_touch(width: Int, height: Int, address: Str = "/") -> BrowserTab {
  tab = open_blank_tab()
  tab.add_touch_screen()
  tab.set_frame_rate(10)
  tab.resize(width, height)
  tab.visit(address)
  tab.press_in("Throws woven", "home")
  tab
}

pub fn open_under(topic: Str, throws: Int) -> BrowserTab {
  tab = open_at(throws)
  tab.click(role(:tab, topic))
  tab
}

// Presses a button that's under one of the settings' tabs, and goes back to the weavers.
pub fn click_under(tab: BrowserTab, topic: Str, button: Str) {
  tab.click(role(:tab, topic))
  tab.click(button)
  tab.click(role(:tab, "Weavers"))
}

// Downloads a layout, or else the one that's chosen already, and leaves the dialog open.
pub fn download(tab: BrowserTab, layout: Str? = none) -> TestFile {
  before = tab.downloads().size
  tab.click("Export")
  if layout is some(title) { tab.click(title) }
  tab.click("Download SVG")
  [file] = tab.downloads()[before..] else panic("there isn't just one new file")
  file
}

// The same, but closes the dialog, and returns just the file's text.
pub fn export(tab: BrowserTab, layout: Str? = none) -> Text {
  file = download(tab, layout: layout)
  tab.click("Close")
  file.text()
}

// The page writes a color's opacity after it, and the file doesn't.
pub fn on_page(paint: Str) -> Text {
  if paint == "none" { paint } else { "{paint}ff" }
}

// Matches the paths on the page that are drawn just like this.
pub fn selector(path: Str, fill: Str, stroke: Str, width: F64) -> Text {
  "path[d='{path}'][fill='{on_page(fill)}'][stroke='{on_page(stroke)}'][stroke-width='{width}']"
}

pub fn written(shade: Color?) -> Text { shade?.hex() else "none" }

pub fn mark_selector(mark: Mark) -> Text {
  selector(mark.path, written(mark.fill), written(mark.stroke), mark.width)
}

pub fn watchers_patches() -> List<Patch> {
  patches(laying.throws(first_design, 0, 72), DyePlan(first_design))
}

pub fn lowest_eye(tab: BrowserTab) -> Text { eye_from_the_end(tab, 0) }

pub fn indigo_eye(tab: BrowserTab) -> Text { eye_from_the_end(tab, 1) }

// The color of each mark in one of Watchers' large eyes. With an iris, those are its sliver, dye,
// ripples, white, rays, pupil and crackle.
fn eye_from_the_end(tab: BrowserTab, places: Int) -> Text {
  all = watchers_patches()
  eyes = all.filter(it => it.space.shape() == :eye and it.space.width() > 300)
  eye = eyes.sorted_by(it => -it.space.heart().1)[places]
  marks = ".dyed > :nth-child({(all.find(eye) else panic("it's lost")) + 1}) > path"
  paints = List.filled_by(tab.count(css(marks)), at => {
    both =
      ["fill", "stroke"].filter_map(it => tab.attribute(css("{marks}:nth-child({at + 1})"), it))
    paint = both.first_where(it => it != "none") else panic("it has no color")
    "{paint.strip_suffix("ff") else panic("it isn't opaque")}"
  })

  paints.join(" ")
}
