import json
import test_tabs { BrowserTab, css, open_tab, wait }
import ./picture/layout { Point, point, post_point }
import ./rules/game { Kind, Move }
import ./rules/grid { Heading }
import ./rules/record { Record }
import ./rules/samples { latest, on_field_1 }
import ./rules/save { Save, text_of }

pub const storage_key = "anchor-in-the-wheat"

// The sizes of windows from a small phone to a large monitor, with the phones held both ways.
pub const windows: List<(Int, Int)> = [
  (320, 568), (568, 320), (360, 740), (667, 375), (800, 390), (820, 1180), (800, 690), (1280, 620),
  (1920, 1080),
]

pub fn open_page() -> BrowserTab {
  tab = open_tab("/")
  tab.set_frame_rate(2)
  tab
}

// Starts a game on field 1, whose sheaves the tests' figures were worked out from by hand.
pub fn open_game(kind: Kind, poppy: Str = "person", cornflower: Str = "person") -> BrowserTab {
  tab = open_page()
  tab.click("New game")
  tab.click(css("input[value={kind.name}]"))
  tab.type("Field number", "1")
  tab.type(css("select[name=poppy]"), poppy)
  tab.type(css("select[name=cornflower]"), cornflower)
  tab.click("Drop the anchor")
  tab
}

// Saves a game as another tab would.
pub fn save(tab: BrowserTab, record: Record) { tab.store(:local, storage_key, text_of(record)) }

pub fn open_saved(record: Record) -> BrowserTab {
  tab = open_page()
  save(tab, record)
  tab
}

// Opens the page with this text in its storage.
pub fn open_saved_text(text: Str) -> BrowserTab {
  tab = open_page()
  tab.store(:local, storage_key, text)
  tab.reload()
  tab
}

pub fn saved_text(tab: BrowserTab) -> Text? { tab.stored(:local, storage_key) }

pub fn saved_moves(tab: BrowserTab) -> List<Move> {
  text = saved_text(tab) else panic("nothing is saved")
  (json.try_decode<Save>(text) else panic("that isn't a save")).moves
}

pub fn click_all(tab: BrowserTab, labels: [Str]) {
  for label in labels { tab.click(label) }
}

// Two people press the buttons that take the game on field 1 from where it is to this position.
pub fn play_to(tab: BrowserTab, moves: [Move]) {
  saved = saved_moves(tab)
  expect moves[..saved.size] == saved
  for i in saved.size..moves.size {
    tab.click(match moves[i] {
      :steer(heading) if on_field_1(moves[..i + 1]).phase is :choosing(_) => "Cut {heading.label}"
      :steer(heading) => "Steer {heading.label}"
      :keep(half) => "Keep half {half.number()}"
      :lift(heading) => "Lift {heading.label}"
    })
  }
}

// Poppy's coins, the price or at the end the number of patches, and Cornflower's coins.
pub fn scores(tab: BrowserTab) -> List<Text> { tab.texts(css(".scores strong")) }

pub fn billing(tab: BrowserTab) -> Text { tab.texts(css(".masthead p")).join("") }

pub fn headline(tab: BrowserTab) -> Text { tab.texts(css(".prompt h2")).join("") }

pub fn click_switch(tab: BrowserTab) { tab.click(css(".kind-switch")) }

pub fn shown_kind(tab: BrowserTab) -> Text { tab.texts(css(".kind-switch b")).join("") }

// The kinds that are picked in New game.
pub fn chosen_kinds(tab: BrowserTab) -> List<Kind> {
  Kind.all.filter(kind => tab.is_checked(css("input[value={kind.name}]")))
}

// The labels of the buttons on the field.
pub fn post_labels(tab: BrowserTab) -> List<Text> {
  List.filled_by(tab.count(css(".post")), i => tab.name_of(css(":nth-child({i + 1} of .post)")))
}

// The furrow's color.
pub const earth = (69, 42, 20)

// The canvas's color at a point of the picture.
pub fn color_at(tab: BrowserTab, at: Point) -> (Int, Int, Int) {
  scale = tab.bounding_box(css("canvas")).width / 800.0
  color = tab.color_at(css("canvas"), at.x * scale, at.y * scale)
  (color.r, color.g, color.b)
}

// The colors at the middle of each of this game's steps, and at the fourth dot of any step that
// might come next. That's where a preview or a lit patch shows.
pub fn colors_by_furrow(tab: BrowserTab, record: Record) -> List<(Int, Int, Int)> {
  game = latest(record)
  plowed = game.furrow.lines.map(it => post_point(it.from).part_way_to(post_point(it.to), 0.5))
  ahead = Heading.all.map(heading => {
    way = point(F64(heading.dx), F64(heading.dy))
    post_point(game.furrow.anchor) + way * (36.5 / way.length())
  })

  wait(500ms)
  (plowed + ahead).map(at => color_at(tab, at))
}

// The point of the picture that's under the middle of a control.
pub fn point_under(tab: BrowserTab, target: Str) -> Point {
  (picture, box) = (tab.bounding_box(css("canvas")), tab.bounding_box(target))
  middle = point(box.x + box.width / 2.0 - picture.x, box.y + box.height / 2.0 - picture.y)
  middle * (800.0 / picture.width)
}
