// The frame round the cloth, in which it's zoomed and panned.
import extra/zoomable { Zoom, Zoomable }
import ./rules/figure { Placement }
import ./rules/sight { panned_to, squares_in_view }

var zoom = Zoom.new()

pub live in_view = squares_in_view(@zoom)

pub fn shows(placement: Placement) -> Bool { @in_view.has(placement.plot().middle()) }

pub fn pan_to(placement: Placement) { @zoom = panned_to(@zoom, placement.plot()) }

// Gives the cloth the keys. The browser would scroll to just the cloth, with its top behind the
// guide.
pub fn focus() {
  Window.focus("cloth")
  Window.scroll_into_view("stand")
}

pub view Frame(children: view()) {
  <Zoomable label="Embroidery frame" zoom={edit @zoom} most={4.0}>children()</Zoomable>
}
