// Which dialog is open over the page.
pub type Sheet = framing | help | lettering | border

pub var open: Sheet? = none
var waiting: Sheet? = none

pub fn show(sheet: Sheet) { @open = sheet }

// A dialog that nobody asked for waits for a chooser, or it would take the keys that are being
// typed.
pub fn show_unasked(sheet: Sheet) {
  if @open is some(:lettering | :border) { @waiting = sheet } else { show(sheet) }
}

pub fn close() { @open = @waiting.take() }
