// The field at each bead and boat, and what that comes to.
import browser
import ./camera
import ./dish { Point }
import ./figures
import ./game
import ./layout { sign_above, tag_below }
import ./liquid { calm_limit }
import ./puzzle { Bead }
import ./units { milliteslas, turns }

// How far below its spot a tag hangs, in the picture's units.
const bead_drop = 97.0
const boat_drop = 57.0
const sign_rise = 79.0

// The size of the tags' type in those units, which grows as a small screen shrinks the picture.
var em = 33.0

fn watch_em(tags: HTMLElement) {
  ResizeObserver(_ => {
    size = window.get_computed_style(tags).get_property_value("font-size")
    pixels = size.strip_suffix("px")?.to_float() else return
    if tags.client_width > 0 { @em = pixels * camera.width / F64(tags.client_width) }
  }).observe(tags)
}

fn needed_by(bead: Bead) -> Text {
  if bead.is_lifted { "" } else { " / {milliteslas(game.threshold)}" }
}

// A coil's tag stands just beyond its far side, since its bead's hangs at the near one.
live coil_tags = game.hint_coils.map(coil => {
  far_side = coil.middle.moved(0.0, F64(-coil.radius))
  tag_below(far_side, -20.0 - layout.line_height * @em, turns(coil.half_turns), @em)
})

live bead_tags = game.outcome.beads.map(bead => {
  tag_below(bead.spot, bead_drop, milliteslas(bead.strength) + needed_by(bead), @em)
})

live boat_tags = game.outcome.boats.map(boat => {
  tag_below(boat.spot, boat_drop, milliteslas(boat.strength), @em)
})

fn sign_to_show() -> (Point, Text)? {
  if game.placing is not none or game.laid.is_connected() { return none }
  if game.laid.pieces.is_empty() {
    (dish.first_terminal, "Start here")
  } else {
    (dish.second_terminal, "End here")
  }
}

live sign = sign_to_show()

live sign_tags =
  [@sign].filter_map(it => it.map(((spot, text)) => sign_above(spot, sign_rise, text, @em)))

live bead_boxes = game.outcome.beads.map(bead => figures.bead_box(bead, game.shown.lift_of(bead)))

live places = layout.arrange(
  @coil_tags + @bead_tags + @boat_tags + @sign_tags,
  @bead_boxes,
  game.outcome.boats.map(figures.boat_box),
).map(box => (box.x, box.y))

// A tag by each bead, boat and coil of a hint. They're markup, so that they can be read at any
// size, and aloud.
pub view Tags() {
  <div class="tags" on.mount={watch_em(element)}>
    for i, coil in game.hint_coils key i {
      <Tag place={@places[i]} class="tag coil">
        <span class="sr-only">"Coil: "</span>{turns(coil.half_turns)}
      </Tag>
    }
    for i, bead in game.outcome.beads key i {
      <Tag place={@places[@coil_tags.size + i]} class="tag bead" class.passed={bead.is_lifted}>
        <span class="sr-only">"Bead: "</span>"{milliteslas(bead.strength)}"
        <span class="needed">{needed_by(bead)}</span>
      </Tag>
    }
    for i, boat in game.outcome.boats key i {
      <Tag
        place={@places[@coil_tags.size + @bead_tags.size + i]}
        class="tag boat"
        class.passed={boat.is_tipped}
      >
        <span class="sr-only">"Boat: "</span>"{milliteslas(boat.strength)}"
      </Tag>
    }
    if @sign is some((_, text)) {
      <Tag place={@places[@places.size - 1]} class="tag sign">{text}</Tag>
    }
  </div>
}

view Tag(place: (F64, F64), children: view(), ...div) {
  (x, y) = place
  <div
    style.left="{100.0 * (x - camera.left) / camera.width}%"
    style.top="{100.0 * (y - camera.top) / camera.height}%"
    ...
  >
    children()
  </div>
}

pub view Gauges() {
  weakest = game.outcome.beads.map(bead => bead.strength).min() else return
  roughest = game.outcome.boats.map(boat => boat.strength).max() else 0

  <Gauge kind="bead" title="Weakest bead" strength={weakest} limit={game.threshold} effect="lifts"/>
  <Gauge kind="boat" title="Roughest boat" strength={roughest} limit={calm_limit} effect="tips"/>
}

// The limit is always two thirds of the way along the bar.
view Gauge(kind: Literal, title: Str, strength: Int, limit: Int, effect: Str) {
  <div class="gauge {kind}" class.passed={strength > limit}>
    <p><span>{title}</span>" "<b>"{milliteslas(strength)} mT"</b></p>
    <div class="bar">
      <div class="fill" style.width="{min(66.7 * F64(strength) / F64(limit), 100.0)}%"></div>
      <div class="notch" style.left="66.7%"></div>
    </div>
    <small>"{effect} above {milliteslas(limit)} mT"</small>
  </div>
}
