// Shortcuts that scenes use to work a tab. Those that set up a trial are in src/helpers.tests.
import test_tabs { BrowserTab }

pub fn click_all(tab: BrowserTab, targets: [Str]) {
  for target in targets { tab.click(target) }
}

// A sheet of paper has the width that's left between its margins. Those are Chromium's own, or
// three quarters of an inch if they're wide.
pub table Medium      | width: Int | is_paper: Bool {
  desktop             | 1280       | false
  letter              | 710        | true
  letter_wide_margins | 672        | true
  a4                  | 688        | true
  a4_wide_margins     | 650        | true
  phone               | 360        | false
  small_phone         | 320        | false
}

pub fn show_on(tab: BrowserTab, medium: Medium) {
  tab.resize(medium.width, 800)
  tab.set_printing(medium.is_paper)
}
