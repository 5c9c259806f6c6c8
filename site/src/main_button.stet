// The button at the foot of the panel. One press often puts another such button in its place, so it
// ignores the second half of a double click, which could waste a cut or throw away a report.
pub view MainButton(is_busy: Bool = false, on.press, children: view()) {
  <button
    class="primary"
    aria-disabled={is_busy}
    on.click={if event.click_count < 2 { on.press() }}
  >
    children()
  </button>
}
