import test_tabs { BrowserTab, css }

pub fn thread(tab: BrowserTab) -> Text {
  tab.attribute(css(".thread path:last-child"), "d") else panic("there's no thread")
}
