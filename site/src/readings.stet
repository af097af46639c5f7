// The field at each bead and boat, and what that comes to.
import ./camera
import ./dish { Point }
import ./game
import ./liquid { calm_limit }
import ./units { milliteslas }

// A tag under each bead and boat. They're markup, so that they can be read at any size, and aloud.
pub view Tags() {
  <div class="tags">
    for i, bead in game.outcome.beads key i {
      <Tag spot={bead.spot} class="tag bead" class.passed={bead.is_lifted}>
        <span class="sr-only">"Bead: "</span>"{milliteslas(bead.strength)}"
        if not bead.is_lifted {
          <span class="needed">" / {milliteslas(game.level.threshold)}"</span>
        }
      </Tag>
    }
    for i, boat in game.outcome.boats key i {
      <Tag spot={boat.spot} class="tag boat" class.passed={boat.is_tipped}>
        <span class="sr-only">"Boat: "</span>"{milliteslas(boat.strength)}"
      </Tag>
    }
    if game.laid.pieces.is_empty() {
      <Tag spot={dish.first_terminal} class="tag sign">"Start here"</Tag>
    } else if not game.laid.is_connected() {
      <Tag spot={dish.second_terminal} class="tag sign">"End here"</Tag>
    }
  </div>
}

view Tag(spot: Point, children: view(), ...div) {
  (x, y) = camera.project(spot)
  <div
    style.left="{100.0 * (x - camera.left) / camera.width}%"
    style.top="{100.0 * (y - camera.top) / camera.height}%"
    ...
  >
    children()
  </div>
}

pub view Gauges() {
  weakest = game.outcome.beads.map(bead => bead.strength).min() else return
  roughest = game.outcome.boats.map(boat => boat.strength).max() else 0

  <Gauge
    kind="bead"
    title="Weakest bead"
    strength={weakest}
    limit={game.level.threshold}
    effect="lifts"
  />
  <Gauge kind="boat" title="Roughest boat" strength={roughest} limit={calm_limit} effect="tips"/>
}

// The limit is always two thirds of the way along the bar.
view Gauge(kind: Literal, title: Str, strength: Int, limit: Int, effect: Str) {
  <div class="gauge {kind}" class.passed={strength > limit}>
    <p><span>{title}</span>" "<b>"{milliteslas(strength)} mT"</b></p>
    <div class="bar">
      <div class="fill" style.width="{min(66.7 * F64(strength) / F64(limit), 100.0)}%"></div>
      <div class="notch" style.left="66.7%"></div>
    </div>
    <small>"{effect} above {milliteslas(limit)} mT"</small>
  </div>
}
