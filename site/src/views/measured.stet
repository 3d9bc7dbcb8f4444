import browser
import ../geometry/vector { Vector }

// A box that reports its size in pixels, when it appears and whenever that changes.
pub view Measured(on.resize: Vector, children: view(), ...div) {
  fn watch(element: HTMLElement) {
    measure(element)
    ResizeObserver(_ => measure(element)).observe(element)
  }

  fn measure(element: HTMLElement) {
    box = element.get_bounding_client_rect()
    on.resize(Vector { x: box.width, y: box.height })
  }

  <div on.mount={watch(element)} ...>children()</div>
}
