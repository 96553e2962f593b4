// Which dialog is open over the page.
pub type Sheet = framing | help | lettering | border

pub var open: Sheet? = none

pub fn show(sheet: Sheet) { @open = sheet }

pub fn close() { @open = none }
