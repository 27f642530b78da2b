// Works the controls under Dyes, and reads them back.
import test_tabs { BrowserTab, css }

pub const titles: List<Text> = [
  "Dye 1", "Dye 2", "Dye 3", "Dye 4", "Dye 5", "Dye 6", "Ink", "Ground",
]

// What `fields` and `pickers` give for Market day.
pub const market = "#222a80 #e9a114 #3049b8 #f2247f #222a80 #f6cf6e #100f35 #100f35"

pub fn enter(tab: BrowserTab, field: Str, text: Str) {
  tab.type(field, text)
  tab.press("enter")
}

pub fn fields(tab: BrowserTab) -> Text { titles.map(title => tab.value(title)).join(" ") }

pub fn pickers(tab: BrowserTab) -> Text {
  titles.map(title => tab.value("{title} picker")).join(" ")
}

pub fn palette_name(tab: BrowserTab) -> Text { tab.texts(css("h2 small")).join("") }

pub fn in_use(tab: BrowserTab) -> Text { tab.texts(css(".mixer [aria-pressed=true]")).join(" ") }

// This finds it as a screen reader does.
fn description_of(tab: BrowserTab, field: Str) -> Text {
  "#{tab.attribute(field, "aria-describedby") else panic("nothing describes it")}"
}

pub fn refusal_at(tab: BrowserTab, field: Str) -> Text {
  tab.texts(css("{description_of(tab, field)} [role=alert]")).join("")
}

pub fn number_refusal(tab: BrowserTab) -> Text {
  tab.texts(css("[aria-describedby=about-in-use] > #about-in-use [role=alert]")).join("")
}

// Those that a screen reader is told are unused.
pub fn unused(tab: BrowserTab) -> List<Text> {
  titles.filter(field => tab.has_text(css(description_of(tab, field)), "Unused"))
}
