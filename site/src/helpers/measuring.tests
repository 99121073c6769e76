// Measures where things are drawn, which takes a real browser.
import test_tabs { BoundingBox, BrowserTab, css }
import ../rules/places { Mat }

// Phones both ways up, with and without the browser's bars, and the corners of each larger layout.
pub const windows: List<(Int, Int)> = [
  (320, 568), (568, 320), (345, 640), (640, 345), (480, 320), (780, 280), (390, 844), (932, 430),
  (701, 620), (1280, 620), (1920, 620), (701, 621), (1024, 768), (1100, 621), (1101, 621),
  (1920, 621),
]

// Whether both purses, and this mat's nests, pot and buttons, are in the window and uncovered.
pub fn can_play_on(tab: BrowserTab, mat: Mat) -> Bool {
  if tab.count(css("#mat-{mat.name} button:enabled")) == 0 { return false }
  scoreboard = tab.bounding_box(css(".scoreboard"))
  floor = tab.bounding_box(css(".prompt")).y
  parts = tab.bounding_boxes(css("#mat-{mat.name} :is(h2, .doll, .tag, .pot, button)"))
  tab.bounding_boxes(css(".purse")).all(purse => purse.y >= 0.0)
    and parts.all(
      part => part.y >= scoreboard.y + scoreboard.height and part.y + part.height <= floor
    )
    and not tab.overflows_horizontally(css("html, .pair"))
}

pub fn touches(one: BoundingBox, other: BoundingBox) -> Bool {
  BoundingBox { ..one, x: one.x - 1.0, width: one.width + 2.0 }.overlaps(other)
}

// No words in this part of the page touch others there, or are cut off.
pub fn are_words_apart(tab: BrowserTab, part: Str) -> Bool {
  words = css("{part} :is(h1, h2, p, button, .caption)")

  // Rows of text have some room above and below their letters.
  boxes = tab.bounding_boxes(words)
    .map(box => BoundingBox { ..box, y: box.y + 2.0, height: box.height - 4.0 })
  boxes.all(box => boxes.count(other => box.overlaps(other)) == 1)
    and not tab.overflows_horizontally(words)
}
