import browser
import ../geometry/vector { Vector }

// A box that reports its size in pixels, so that a drawing can keep its labels at one size.
pub view Frame(on.resize: Vector, children: view()) {
  fn watch(element: HTMLElement) {
    measure(element)
    ResizeObserver(_ => measure(element)).observe(element)
  }

  fn measure(element: HTMLElement) {
    box = element.get_bounding_client_rect()
    on.resize(Vector { x: box.width, y: box.height })
  }

  <div class="frame" on.mount={watch(element)}>children()</div>
}
