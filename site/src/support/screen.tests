// Ways of looking at the screen, for the page tests to share.
import test_tabs { BoundingBox, BrowserTab, css }
import ../scene/camera { Point }

pub const phones = [
  (720, 340), (568, 280), (780, 280), (844, 390), (740, 360), (667, 375), (320, 568), (340, 600),
  (390, 700),
]

pub fn is_on_screen(box: BoundingBox, width: Int, height: Int) -> Bool {
  box.x >= 0.0
    and box.y >= 0.0
    and box.x + box.width <= F64(width)
    and box.y + box.height <= F64(height)
}

pub data Color { red: Int, green: Int, blue: Int }

pub const scarlet = Color { red: 232, green: 40, blue: 30 }

pub fn stage_color(tab: BrowserTab, at: Point) -> Color {
  pixel = tab.color_at(css(".stage"), at.x, at.y)
  Color { red: pixel.r, green: pixel.g, blue: pixel.b }
}
