import test_tabs { BrowserTab, css, open_tab, role }
import ./color { Color }
import ./marks { Mark }

// With no slack, the thread closes nothing.
pub const taut = "/?cloth=ama.10.0-kofi.10.0-bisi.10.0-tunde.10.0-nia.10.0-sefu.10.0-2-market"

pub fn thread(tab: BrowserTab) -> Text {
  tab.attribute(css(".thread path:last-child"), "d") else panic("there's no thread")
}

// Opens the page paused, after this many throws.
pub fn open_at(throws: Int, address: Str = "/") -> BrowserTab {
  tab = open_tab(address)
  tab.set_frame_rate(10)
  tab.click("Back to the start")
  tab.type("Throws woven", "{throws}")
  tab
}

// Presses a button that's under one of the settings' tabs, and goes back to the weavers.
pub fn click_under(tab: BrowserTab, topic: Str, button: Str) {
  tab.click(role(:tab, topic))
  tab.click(button)
  tab.click(role(:tab, "Weavers"))
}

pub fn export(tab: BrowserTab) -> Text {
  tab.click("Export")
  tab.click("Download SVG")
  tab.click("Close")
  tab.downloads().last()?.text() else panic("nothing was downloaded")
}

// The page writes a color's opacity after it, and the file doesn't.
pub fn on_page(paint: Str) -> Text {
  if paint == "none" { paint } else { "{paint}ff" }
}

// Matches the paths on the page that are drawn just like this.
pub fn selector(path: Str, fill: Str, stroke: Str, width: F64) -> Text {
  "path[d='{path}'][fill='{on_page(fill)}'][stroke='{on_page(stroke)}'][stroke-width='{width}']"
}

pub fn written(shade: Color?) -> Text { shade?.hex() else "none" }

pub fn mark_selector(mark: Mark) -> Text {
  selector(mark.path, written(mark.fill), written(mark.stroke), mark.width)
}
