// Steps that several views' tests take.
import test_tabs { BrowserTab }

pub fn enter(tab: BrowserTab, field: Str, text: Str) {
  tab.type(field, text)
  tab.press("enter")
}
