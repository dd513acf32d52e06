// Only the player scrolls the page, or else the picture would move under the pointer.
import browser

// `Window.focus` and `autofocus` would also scroll to the element.
pub fn focus_in_place(id: Str) {
  element = document.get_element_by_id(id) else panic("there's no #{id} to focus")
  element.focus(prevent_scroll: true)
}
