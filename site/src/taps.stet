// Keeps the second half of a double tap or click on an answer off the screen that follows. Stet
// drops most of those itself, but not a tap that lingers, or a click that's outside the system's
// own time for a double click.

const double_tap_ms = 400.0

var answered_at: F64? = none
var is_second_tap = false

// A key can click a button too, and then there's no count of clicks.
fn is_by_pointer(click: PointerEvent) -> Bool { click.click_count > 0 }

pub fn note_answer(click: PointerEvent) {
  if is_by_pointer(click) { @answered_at = click.time_stamp }
}

// A press is judged by when it began, and not by when a busy page got round to it.
pub fn note_press(down: PointerEvent) {
  @is_second_tap = @answered_at is some(at) and (down.time_stamp - at).round() <= double_tap_ms
}

// A second tap would otherwise move the focus, and the next Enter would press what it had hit.
pub fn keep_focus(down: PointerEvent) {
  if @is_second_tap { down.prevent_default() }
}

// A button for any screen that can follow an answer.
pub view Button(children: view(), on.press, ...button) {
  <button ... on.click={if not (@is_second_tap and is_by_pointer(event)) { on.press() }}>
    children()
  </button>
}
