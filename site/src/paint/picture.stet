// Puts the whole picture together, from back to front.
import browser
import ./copper
import ./shapes { Pen }
import ./spikes { Stamps }
import ./tabletop
import /site/src/camera
import /site/src/liquid { sites }
import /site/src/motion { Motion }
import /site/src/scene { Scene }

pub fn paint(pen: Pen, stamps: Stamps, shown: Scene, moving: Motion) {
  pen.clear_rect(camera.left, camera.top, camera.width, camera.height)
  tabletop.paint_dish(pen)
  if not shown.is_on { spikes.paint_forecast(pen, shown.spikes) }
  copper.paint_wire(pen, shown.wire)
  for i, site in sites { stamps.paint_spike(pen, site, moving.spikes[i].value) }
  tabletop.paint_battery(pen, shown.current)
  copper.paint_loose_end(pen, shown.wire)
}
