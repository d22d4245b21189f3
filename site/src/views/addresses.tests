// The addresses that page tests open, and the one that the page copies.
import test_tabs { BrowserTab }

// The opening search as the page writes it, with any of its parts changed.
pub fn opening_link(
  region: Str = "155_-155_28_53",
  months: Str = "1_2_12",
  vars: Str = "oxygen_temperature",
  depths: Str = "100_900",
  gap: Str = "100",
  thin: Str = "off_5_season",
) -> Text {
  "/?region={region}&months={months}&vars={vars}&depths={depths}&gap={gap}&thin={thin}"
}

// Returns the link on the clipboard without its site, or "" if there's none.
pub fn copied_address(tab: BrowserTab) -> Text {
  link = tab.copied() else return ""
  (scheme, some(rest)) = link.cut_text("://") else panic("it's a whole link")
  expect scheme.starts_with("http")
  "/{rest.cut('/').1 else ""}"
}
