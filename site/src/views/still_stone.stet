// The stone mustn't move under the pointer, though a press can change the bench's height.
// still_stone.css says how that's done, and this is the one part that needs a script.
import page

pub helper page_prop() {
  pub var scroll = 0.0

  // Call this at a press, before the selection changes.
  pub fn set_to_window() {
    if page.rect("html") is some(whole) { @scroll = -whole.y }
  }
}

pub view Prop(prop: page_prop) {
  <div class="prop" style.--scroll="{prop.scroll}px"></div>
}
