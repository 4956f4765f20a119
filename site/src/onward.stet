// The buttons that leave a story behind. They ignore the second half of a double click, which began
// on the screen before and would skip this one unread. Stet does that by itself for half a second,
// so this is for people whose double clicks are slower.
pub view Onward(children: view(), on.press) {
  <button class="primary" on.click={if event.click_count < 2 { on.press() }}>
    children()
  </button>
}

pub view LookBack(on.press) {
  <button on.click={if event.click_count < 2 { on.press() }}>
    "Look back"
  </button>
}
