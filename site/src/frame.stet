// The frame round the cloth, in which it's zoomed and panned, and how much of it is on the screen.
import browser
import page { Rect }
import extra/zoomable { Zoom, Zoomable }
import ./rules/figure { Placement }
import ./rules/sight { closed, opening_of, panned_to, squares_in_view }

var zoom = Zoom.new()
var opening = closed

pub live in_frame = squares_in_view(@zoom)
pub live in_view = squares_in_view(@zoom, opening: @opening)

// The page hears of a scroll a moment late, so this measures for itself.
pub fn shows(placement: Placement) -> Bool {
  measure()
  @in_view.has(placement.plot().middle())
}

pub fn show(placement: Placement) {
  @zoom = panned_to(@zoom, placement.plot())
  Window.scroll_into_view("stand")
}

fn measure() {
  frame = page.rect(".zoomable-frame") else return
  guide = page.rect(".guide") else return
  @opening = opening_of(frame, guide, screen())
}

// The part of the page that's on the screen, without any scroll bars.
fn screen() -> Rect {
  viewport = window.visual_viewport else panic("this page isn't showing")
  Rect {
    x: viewport.offset_left,
    y: viewport.offset_top,
    width: viewport.width,
    height: viewport.height,
  }
}

// Gives the cloth the keys. The browser would scroll to just the cloth, with its top behind the
// guide.
pub fn focus() {
  Window.focus("cloth")
  Window.scroll_into_view("stand")
}

fn keep_measuring() {
  window.on_resize(_ => measure())
  await page.watch_rect(".zoomable-frame", _ => measure())
}

pub view Frame(children: view()) {
  <Zoomable label="Embroidery frame" zoom={edit @zoom} most={4.0} on.mount={await keep_measuring()}>
    children()
  </Zoomable>
}
