// Stet drops the rest of a double click only if it lands on another control. A control that would
// take work away by acting twice has to drop it itself.

pub fn is_repeat(click: PointerEvent) -> Bool { click.click_count > 1 }

// For a control that the browser acts on, such as a form's button or a checkbox.
pub fn count_as_one(click: PointerEvent) {
  if is_repeat(click) { click.prevent_default() }
}
