// Tells a pointer's click on a button from a key's, and a double click from two single ones.

const double_click_ms = 500.0

// Enter or Space on a button sends it a click too, but with a count of 0.
pub fn is_by_pointer(click: PointerEvent) -> Bool { click.click_count > 0 }

// Takes a double click or tap as a single one. `counted_at` is when the last click that counted was
// made.
pub type ClickFilter { counted_at: F64? = none }

pub fn ClickFilter.new() -> ClickFilter { ClickFilter {} }

// Returns whether the click counts, which a key's always does. This goes by when the click was
// made, since a wave that brings a call can keep the page busy.
pub fn ClickFilter.admit(edit self, click: PointerEvent) -> Bool {
  if not is_by_pointer(click) { return true }
  if @counted_at is some(earlier) and click.time_stamp - earlier <= double_click_ms { return false }
  @counted_at = click.time_stamp
  true
}
