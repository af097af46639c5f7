// Puts the whole picture together, from back to front.
import browser
import ./copper
import ./floaters
import ./shapes { Pen }
import ./spikes { Stamps }
import ./tabletop
import /site/src/camera
import /site/src/liquid { sites }
import /site/src/motion { Motion }
import /site/src/puzzle { Outcome }
import /site/src/scene { Scene }

// A press takes what it's on, so `drawn_on_top` in picking.stet has to follow this order.
pub fn paint(pen: Pen, stamps: Stamps, shown: Scene, moving: Motion) {
  pen.clear_rect(camera.left, camera.top, camera.width, camera.height)
  tabletop.paint_dish(pen)
  if not shown.is_on { spikes.paint_forecast(pen, shown.spikes) }
  if shown.hint is some(route) { copper.paint_hint(pen, route) }
  copper.paint_wire(pen, shown.wire)
  if shown.is_arranging { floaters.paint_bounds(pen) }
  if shown.chosen is some(spot) { floaters.paint_choice(pen, spot, shown.is_misplaced) }
  for bead in shown.outcome.beads { floaters.paint_mark(pen, bead) }
  for boat in shown.outcome.boats { floaters.paint_berth(pen, boat) }
  paint_surface(pen, stamps, shown.outcome, moving)
  if shown.is_on { copper.paint_live_wire(pen, shown.wire) }

  // A bead is never hidden.
  for i, lift in moving.beads { floaters.paint_bead(pen, shown.outcome.beads[i], lift.value) }
  tabletop.paint_battery(pen, shown.current)
  if not shown.is_arranging { copper.paint_loose_end(pen, shown.wire) }
}

// An upright boat is on the flat, so spikes may stand in front of it. A tipped one lies on top of
// them. `drawn_on_top` in picking.stet has to follow this order too.
fn paint_surface(pen: Pen, stamps: Stamps, outcome: Outcome, moving: Motion) {
  for i, heel in moving.boats {
    if heel.value < 0.2 { floaters.paint_boat(pen, outcome.boats[i], heel.value) }
  }

  for i, size in moving.spikes { stamps.paint_spike(pen, sites[i], size.value) }
  for i, heel in moving.boats {
    if heel.value >= 0.2 { floaters.paint_boat(pen, outcome.boats[i], heel.value) }
  }
}
