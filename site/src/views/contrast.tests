// site/test/high_contrast.sh runs this in the page's own colors, and in the high-contrast themes.
import test_tabs { BoundingBox, browser_only, css, wait }
import ../player { type_keys }
import ./screenshots { Picture, Screenshots, cut_out, open_enlarged }

with test_tabs
with Screenshots = process("read_screenshot.mjs")

fn lightness(picture: Picture, box: BoundingBox, across: F64, down: F64) -> Int {
  (red, green, blue) = picture.color(box, across, down)
  (2 * Int(red) + 7 * Int(green) + Int(blue)) / 10
}

test "all the feet on the page stand out from what's behind them" {
  browser_only()
  set_time_limit(2m)
  tab = open_enlarged(:monday)
  type_keys(tab, "B")
  wait(1s)
  tab.screenshot("ink-contrast")

  // Each part of the page, its drawings, and how far down in one of them its letter stands.
  for part in [
    (".board", ".scraps", 0.88), (".reels", "svg", 0.93), (".families", "svg", 0.93),
    ("nav", ".lettering svg", 0.93), ("h1", "svg", 0.93),
  ] {
    (selector, drawings, ground) = part
    picture = cut_out(tab, selector, "ink-contrast")
    faint = tab.bounding_boxes(css("{selector} {drawings}")).count(box => {
      row = List.filled_by(40, i => lightness(picture, box, 0.1 + F64(i) / 45.0, ground)).sorted()
      row[39] - row[0] < 128
    })

    expect (selector, faint) == (selector, 0)
  }
}
