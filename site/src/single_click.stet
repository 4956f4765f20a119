// A button that ignores the second half of a double click, which began on the screen before and
// would skip this one unread. Stet does that by itself for half a second, so this is for people
// whose double clicks are slower.
pub view SingleClickButton(children: view(), on.press, ...button) {
  <button ... on.click={if event.click_count < 2 { on.press() }}>
    children()
  </button>
}
