// The frame round the cloth, in which it's zoomed and panned, and how much of it is on the screen.
import browser
import page { Rect }
import extra/zoomable { Zoom, Zoomable }
import ./rules/figure { Placement }
import ./rules/plot { Square }
import ./rules/sight { closed, opening_of, panned_to, place_in_frame, squares_in_view }

var zoom = Zoom.new()
var opening = closed

// The part of the window that's on the screen. A pinch outside the frame magnifies just a part.
pub var screen = Rect { x: 0.0, y: 0.0, width: 0.0, height: 0.0 }
pub var magnification = 1.0
pub live is_magnified = @magnification > 1.01

pub live in_frame = squares_in_view(@zoom)
pub live in_view = squares_in_view(@zoom, opening: @opening)

// The page hears of a scroll a moment late, so this measures for itself.
pub fn shows(placement: Placement) -> Bool {
  measure()
  @in_view.has(placement.plot().middle())
}

pub fn show(placement: Placement) {
  @zoom = panned_to(@zoom, placement.plot())
  scroll_to_hand()
}

// Gives the cloth the keys. The browser would scroll to just the cloth, with its top behind the
// guide.
pub fn focus() {
  Window.focus("cloth")
  scroll_to_hand()
}

// The stand has the guide and the whole frame. A magnified page can't show all of that.
fn scroll_to_hand() {
  Window.scroll_into_view("stand")
  if @is_magnified { Window.scroll_into_view("held") }
}

fn measure() {
  viewport = window.visual_viewport else return
  frame = page.rect(".zoomable-frame") else return
  guide = page.rect(".guide") else return
  @magnification = viewport.scale
  @screen = Rect {
    x: viewport.offset_left,
    y: viewport.offset_top,
    width: viewport.width,
    height: viewport.height,
  }

  @opening = opening_of(frame, guide, @screen)
}

// `held` is the middle square of the figure in the player's hand.
pub view Frame(held: Square?, children: view()) {
  task follow_frame {
    viewport = window.visual_viewport else return
    viewport.on_resize(_ => measure())
    viewport.on_scroll(_ => measure())
    await page.watch_rect(".zoomable-frame", _ => measure())
  }

  task follow_guide { await page.watch_rect(".guide", _ => measure()) }

  <div style.position="relative">
    <Zoomable label="Embroidery frame" zoom={edit @zoom} most={4.0}>children()</Zoomable>
    // The page scrolls to this mark. It's outside the zoom, which takes a moment to glide.
    if @is_magnified and held is some(square) and @in_frame.has(square) {
      (across, down) = place_in_frame(@zoom, square)
      <span
        id="held"
        style.position="absolute"
        style.left="{across * 100.0}%"
        style.top="{down * 100.0}%"
        style.scroll-margin="calc((var(--guide-height) + 4rem) / {@magnification}) calc(4rem / {@magnification}) calc(4rem / {@magnification})"
      ></span>
    }
  </div>
}
