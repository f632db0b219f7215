// A page that doesn't scroll by itself when what's in it gets shorter.
import browser

// A browser can't stay scrolled past the end of a page. So this only gives up room that's below the
// window, and the rest as it's scrolled away.
pub view SteadyPage(children: view()) {
  var height = 0.0

  fn fit(contents: HTMLElement) {
    // The window's height is rounded, so it may reach a little further.
    window_foot = window.scroll_y + F64(window.inner_height + 1)
    @height = max(contents.get_bounding_client_rect().height, min(@height, window_foot))
  }

  fn keep_fitted(contents: HTMLElement) {
    ResizeObserver(_ => fit(contents)).observe(contents)
    window.on_scroll(_ => fit(contents))
  }

  <div style.min-height="{@height}px">
    <div on.mount={keep_fitted(element)}>children()</div>
  </div>
}
