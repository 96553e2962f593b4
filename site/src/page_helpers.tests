import json
import test_tabs { BoundingBox, BrowserTab, TestColor, css, open_blank_tab, open_tab, wait }
import ./paint/keepsake { border, picture_width }
import ./rules/figure { Figure, Placement }
import ./rules/game { Game }
import ./rules/helpers { cloth_a, sampler_of }
import ./rules/hoop { Hoop, Save }
import ./rules/patterns { Pattern }
import ./rules/plot { Plot, Square, cloth_width }
import ./rules/threads { Color }

// Opens the page on a game that was saved with these figures, this floss and this much money.
pub fn open_game(
  figures: List<Figure>,
  floss: [(Color, Int)] = [],
  pennies: Size = 0,
) -> BrowserTab {
  tab = open_blank_tab()
  start_game(tab, figures, floss, pennies)
  tab
}

pub fn open_on_touch_screen(
  width: Int,
  height: Int,
  figures: List<Figure>,
  pennies: Size = 0,
) -> BrowserTab {
  tab = open_blank_tab()
  tab.add_touch_screen()
  tab.resize(width, height)
  start_game(tab, figures, [], pennies)
  tab
}

fn start_game(tab: BrowserTab, figures: List<Figure>, floss: [(Color, Int)], pennies: Size) {
  tab.set_frame_rate(4)
  tab.visit("/")
  game = Game(sampler: sampler_of(figures, floss: floss), pennies: pennies)
  tab.store(:local, "sampler", json.encode(Save { game }), is_heard: false)
  tab.reload()
}

// It shares the first tab's storage.
pub fn open_another_tab() -> BrowserTab {
  tab = open_tab("/")
  tab.set_frame_rate(4)
  tab
}

pub fn stored_save(tab: BrowserTab) -> Save {
  json.try_decode<Save>(tab.stored(:local, "sampler") else "") else panic("no game is saved")
}

pub fn saved_game(tab: BrowserTab) -> Game { stored_save(tab).game }

// Saves a game as another tab would. The cloth that `open_game` opens has the name "".
pub fn save_elsewhere(tab: BrowserTab, game: Game, cloth: Str = "", is_heard: Bool = true) {
  save = Save { game, tab: "elsewhere", cloth }
  tab.store(:local, "sampler", json.encode(save), is_heard: is_heard)
}

// Writes the spare copy as another tab would.
pub fn save_spare_elsewhere(tab: BrowserTab, game: Game, cloth: Str = "") {
  tab.store(:unsent, "spare", json.encode(Save { game, tab: "elsewhere", cloth }))
}

// Another tab gives up the saved sampler by New cloth, and saves this game on the new one.
pub fn start_again_elsewhere(tab: BrowserTab, game: Game) {
  var hoop = Hoop(stored_save(tab))
  hoop.start_again("new")
  tab.store(:local, "sampler", json.encode(Save { ..hoop.work, game, tab: "elsewhere" }))
}

// The middle of a square, in the screen's pixels from the corner of the cloth.
pub fn middle_of(tab: BrowserTab, column: Int, row: Int) -> (F64, F64) {
  side = tab.bounding_box(css("#cloth")).width / F64(cloth_width)
  ((F64(column) + 0.5) * side, (F64(row) + 0.5) * side)
}

// Where a plot is drawn, whether or not that's on the screen.
pub fn box_of(tab: BrowserTab, plot: Plot) -> BoundingBox {
  cloth = tab.bounding_box(css("#cloth"))
  side = cloth.width / F64(cloth_width)
  BoundingBox {
    x: cloth.x + F64(plot.left) * side,
    y: cloth.y + F64(plot.top) * side,
    width: F64(plot.width) * side,
    height: F64(plot.height) * side,
  }
}

pub fn window_of(width: Int, height: Int) -> BoundingBox {
  BoundingBox { x: 0.0, y: 0.0, width: F64(width), height: F64(height) }
}

// The page scrolls by whole pixels, so this allows for less than one.
pub fn is_inside(inner: BoundingBox, outer: BoundingBox) -> Bool {
  inner.x > outer.x - 1.0
    and inner.y > outer.y - 1.0
    and inner.x + inner.width < outer.x + outer.width + 1.0
    and inner.y + inner.height < outer.y + outer.height + 1.0
}

// Whether the guide's line and its buttons are all in the window.
pub fn shows_guide(tab: BrowserTab, window: BoundingBox) -> Bool {
  tab.bounding_boxes(css("#guide, .choices button")).all(box => is_inside(box, window))
}

// Whether all of a plot is in the window, and clear of the guide.
pub fn shows_plot(tab: BrowserTab, plot: Plot, window: BoundingBox) -> Bool {
  box = box_of(tab, plot)
  is_inside(box, window) and not box.overlaps(tab.bounding_box(css(".guide")))
}

// The wheel is turned over the guide, since over the cloth the mouse would take a figure along.
pub fn scroll_page(tab: BrowserTab, down: F64) { tab.scroll_by(css(".guide"), 0.0, down) }

pub fn point_at_square(tab: BrowserTab, column: Int, row: Int) {
  (x, y) = middle_of(tab, column, row)
  tab.point_at(css("#cloth"), x, y)
}

pub fn click_in_place(tab: BrowserTab) {
  tab.pointer_down()
  tab.pointer_up()
}

pub fn click_square(tab: BrowserTab, column: Int, row: Int) {
  point_at_square(tab, column, row)
  click_in_place(tab)
}

// It waits afterward, or the next tap would be taken for half of a double one.
pub fn tap_square(tab: BrowserTab, column: Int, row: Int) {
  (x, y) = middle_of(tab, column, row)
  tab.finger_down(css("#cloth"), x, y)
  tab.finger_up()
  wait(1s)
}

pub fn choose(tab: BrowserTab, pattern: Pattern) { tab.click(css("#card-{pattern.name}")) }

// Points where the held motif has this figure's top left square.
pub fn hold_at(tab: BrowserTab, figure: Figure) {
  middle = figure.plot().middle()
  point_at_square(tab, middle.column, middle.row)
}

pub fn choose_color(tab: BrowserTab, color: Color) { tab.click(css("#color-{color.name}")) }

// Cloth A of the tests' helpers, paused with 500 pennies.
pub fn open_cloth_a(floss: [(Color, Int)] = []) -> BrowserTab {
  open_paused(cloth_a, floss: floss, pennies: 500)
}

pub fn open_paused(
  figures: List<Figure>,
  floss: [(Color, Int)] = [],
  pennies: Size = 0,
) -> BrowserTab {
  tab = open_game(figures, floss: floss, pennies: pennies)
  tab.click("Pause")
  tab
}

pub fn placements(tab: BrowserTab) -> List<Placement> {
  saved_game(tab).sampler.figures.map(figure => figure.placement)
}

pub fn text_of(tab: BrowserTab, selector: Str) -> Text { tab.texts(css(selector)).join(" | ") }

pub fn is_hurried(tab: BrowserTab) -> Bool { tab.attribute("Hurry", "aria-pressed") == "true" }

// The picture's signature and counts, as it's named to a screen reader.
pub fn picture_name(tab: BrowserTab) -> Text? { tab.attribute(css("#keepsake"), "aria-label") }

// Whether a square has a cross of this color, allowing for the glint on the thread.
pub fn shows_cross(tab: BrowserTab, column: Int, row: Int, color: Color) -> Bool {
  (x, y) = middle_of(tab, column, row)
  is_shade(tab.color_at(css("#cloth"), x, y), color.shade, within: 40)
}

// A block of squares as the cloth shows it, with # for each cross of this color.
pub fn rows_shown(tab: BrowserTab, plot: Plot, color: Color) -> List<Text> {
  side = tab.bounding_box(css("#cloth")).width / F64(cloth_width)
  rows_on(tab, "#cloth", 0.0, side, plot, color)
}

// The color in the middle of a square of the open picture.
pub fn color_pictured(tab: BrowserTab, square: Square) -> TestColor {
  scale = tab.bounding_box(css("#keepsake")).width / picture_width
  x = (border + (F64(square.column) + 0.5) * 20.0) * scale
  y = (border + (F64(square.row) + 0.5) * 20.0) * scale
  tab.color_at(css("#keepsake"), x, y)
}

pub fn rows_pictured(tab: BrowserTab, plot: Plot, color: Color) -> List<Text> {
  scale = tab.bounding_box(css("#keepsake")).width / picture_width
  rows_on(tab, "#keepsake", border * scale, 20.0 * scale, plot, color)
}

fn rows_on(
  tab: BrowserTab,
  canvas: Str,
  margin: F64,
  side: F64,
  plot: Plot,
  color: Color,
) -> List<Text> {
  var rows = List<Text>()
  for row in plot.top..plot.bottom() {
    var marks = ""
    for column in plot.left..plot.right() {
      seen = tab.color_at(
        css(canvas),
        margin + (F64(column) + 0.5) * side,
        margin + (F64(row) + 0.5) * side,
      )
      marks.add(if is_shade(seen, color.shade, within: 40) { "#" } else { "." })
    }

    rows.push(marks)
  }

  rows
}

pub const small_the: List<Text> = [
  "###.#.#.###", ".#..#.#.#..", ".#..###.###", ".#..#.#.#..", ".#..#.#.###",
]

pub fn is_shade(seen: TestColor, shade: Str, within: Int) -> Bool {
  for at, channel in [seen.r, seen.g, seen.b] {
    wanted = shade[1 + 2 * at..3 + 2 * at].parse_digits(16) else panic("a shade isn't hex")
    if (channel - wanted).abs() > within { return false }
  }

  true
}
