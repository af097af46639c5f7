// Sparks that run along a live wire, to show which way the current goes. CSS moves them, so the
// canvas below doesn't have to be painted again.
import ./camera
import ./dish { Point }
import ./game

fn coordinates(point: Point) -> Text {
  (x, y) = camera.project(point)
  "{x},{y.round()}"
}

pub view Sparks() {
  live line = ([dish.first_terminal] + game.laid.points()).map(coordinates).join(" ")

  <svg
    class="sparks {game.current.name}"
    viewBox="{camera.left} {camera.top} {camera.width} {camera.height}"
    aria-hidden="true"
  >
    <polyline class="moving" points={@line}/>
  </svg>
}
