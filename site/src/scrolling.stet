// Only the player scrolls the page, or else the picture would move under the pointer.
import browser
import page

// `Window.focus` and `autofocus` would also scroll to the element.
pub fn focus_in_place(id: Str) {
  element = document.get_element_by_id(id) else panic("there's no #{id} to focus")
  element.focus(prevent_scroll: true)
}

// How far down the page the window reaches. The page keeps this height when a card or a row of text
// goes, since a browser would scroll back to fill the gap.
pub var depth_shown = 0.0

fn measure() {
  whole = page.rect("main") else return

  // Some browsers can be pulled past the page's foot, and that mustn't lengthen it.
  @depth_shown = min(whole.height, F64(Window.size().1) - whole.y)
}

task follow_scrolling {
  loop {
    await Window.wait_for(["scroll"])
    measure()
  }
}

// The old height means nothing in a new window.
task follow_resizing {
  loop {
    await Window.wait_for(["resize"])
    @depth_shown = 0.0
    await next_draw()
    measure()
  }
}
