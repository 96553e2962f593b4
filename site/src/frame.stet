// The frame round the cloth, in which it's zoomed and panned, and how much of it the player can
// see. The zoom decides which squares are in the frame. Of those, a square is in view if some of it
// is on the screen and not behind the guide. rules/sight.stet has the sums.
import browser
import page { Rect }
import extra/zoomable { Zoom, Zoomable }
import ./rules/figure { Placement }
import ./rules/plot { Square }
import ./rules/sight { closed, opening_of, panned_to, place_in_frame, squares_in_view }

const most_zoom = 4.0

// A page that's been pinched back to its usual size may still report a little more than 1.
const least_magnification = 1.01

var zoom = Zoom.new()

// The part of the frame that's on the screen and clear of the guide.
var opening = closed

// The part of the window that's on the screen. A pinch outside the frame magnifies just a part.
pub var screen = Rect { x: 0.0, y: 0.0, width: 0.0, height: 0.0 }
pub var magnification = 1.0
pub live is_magnified = @magnification > least_magnification

// These are the same however the page is scrolled, even if none of them is in view.
pub live framed_squares = squares_in_view(@zoom)

live visible_squares = squares_in_view(@zoom, opening: @opening)

// Whether a figure's middle square was in view when the page was last measured. That's a moment
// behind a scroll, which will do for drawing a button.
pub fn was_in_view(placement: Placement) -> Bool { @visible_squares.has(placement.plot().middle()) }

// Putting a figure down can't go by an old answer, so this measures first.
pub fn is_in_view_now(placement: Placement) -> Bool {
  measure()
  was_in_view(placement)
}

// Pans the cloth to a figure, and scrolls the page to the cloth.
pub fn bring_into_view(placement: Placement) {
  @zoom = panned_to(@zoom, placement.plot())
  scroll_to_hand()
}

// Gives the cloth the keys. The browser would scroll to just the cloth, with its top behind the
// guide.
pub fn focus() {
  Window.focus("cloth")
  scroll_to_hand()
}

// The stand has the guide and the whole frame. A magnified page can't show all of that, so it goes
// on to the held figure's mark.
fn scroll_to_hand() {
  Window.scroll_into_view("stand")
  if @is_magnified { Window.scroll_into_view("held") }
}

fn measure() {
  viewport = window.visual_viewport else return
  frame = page.rect(".zoomable-frame") else return
  guide = page.rect(".guide") else return
  @magnification = viewport.scale
  @screen = Rect {
    x: viewport.offset_left,
    y: viewport.offset_top,
    width: viewport.width,
    height: viewport.height,
  }

  @opening = opening_of(frame, guide, @screen)
}

// `held` is the middle square of the figure in the player's hand.
pub view Frame(held: Square?, children: view()) {
  task follow_frame {
    viewport = window.visual_viewport else return
    viewport.on_resize(_ => measure())
    viewport.on_scroll(_ => measure())
    await page.watch_rect(".zoomable-frame", _ => measure())
  }

  task follow_guide { await page.watch_rect(".guide", _ => measure()) }

  <div class="frame">
    <div class="inside">
      <Zoomable label="Embroidery frame" zoom={edit @zoom} most={most_zoom}>children()</Zoomable>
      if @is_magnified and held is some(square) and @framed_squares.has(square) {
        <HeldMark square={square}/>
      }
    </div>
  </div>
}

// A magnified page scrolls to this unseen mark. It's outside the zoom, which takes a moment to
// glide.
view HeldMark(square: Square) {
  (across, down) = place_in_frame(@zoom, square)

  <span
    id="held"
    style.left="{across * 100.0}%"
    style.top="{down * 100.0}%"
    style.--magnification={@magnification}
  ></span>
}
