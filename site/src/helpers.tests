// Steps and questions that the page tests share. The first job is 14 Larch Road, whose threshold is
// at level +427, since the ground at its door is at +7.
import test_tabs { BrowserTab, css }

// Types in a field and leaves it.
pub fn enter(tab: BrowserTab, label: Str, text: Str) {
  tab.type(label, text)
  tab.press_in(label, "enter")
}

pub fn headline(tab: BrowserTab) -> Text { tab.texts(css(".headline")).join("") }

pub fn piece_names(tab: BrowserTab) -> List<Text> { tab.texts(css(".pieces .name")) }
