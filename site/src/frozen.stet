// A frame that had a spark, painted again from close up.
import browser
import ./camera
import ./paint/ruler
import ./paint/scene
import ./stage { Flash }
import ./wording

pub view FrozenFrame(flash: Flash, weather: F64) {
  <figure class="frozen">
    <canvas
      width="720"
      height="480"
      role="img"
      aria-label="The masthead and the spark, frozen"
      on.mount={paint(element, flash, weather)}
    ></canvas>
    <figcaption>
      <strong>{wording.gap_caption(flash)}</strong>
      <small>{wording.gap_detail(flash)}</small>
    </figcaption>
  </figure>
}

fn paint(canvas: HTMLCanvasElement, flash: Flash, weather: F64) {
  pen = canvas.get_context("2d") else return
  (wide, high) = Window.size()
  view = camera.whole_ship(F64(max(1, wide)), F64(max(1, high)), 0.0)
  scene.paint(pen, view, flash.frame, weather, crop: camera.close_up(flash, F64(canvas.width)))
  ruler.paint(pen, flash)
}
