only what the rules lift or tip is moved
  scene.stet: a bead that's down rises anyway
    - if @is_on and bead.is_lifted
    + if @is_on and bead.strength > 0
  scene.stet: a calm boat heels over
    - if @is_on and boat.is_tipped
    + if @is_on and boat.strength > 0
  scene.stet: a boat heels while the current is off
    - if @is_on and boat.is_tipped
    + if boat.is_tipped

a stronger field makes a taller spike
  motion.stet: every spike is the same size
    - (F64(-excess) / 135.0).exp()
    + (F64(-168) / 135.0).exp()

a new level's bead isn't shown lifted
  motion.stet: a new level's beads start where the last one's were
    - Motion { spikes: @spikes, bead_spots }
    + Motion { ..self, bead_spots }

a coil lifts the bead and wins
  sparks.stet: the sparks ignore the current's direction
    - sparks {game.current.name}
    + sparks forward

the sparks follow the wire
  sparks.stet: the sparks skip the wire's first piece
    - [dish.first_terminal] + game.laid.points()
    + game.laid.points() + [dish.second_terminal]

the sparks and the signs of a win
  app.stet: sparks run along a wire that's off
    - if game.is_on { <Sparks/> }
    + if game.laid.is_connected() { <Sparks/> }
  chooser.stet: the verdict lights up while the current is off
    - class.won={game.shown.is_won()}
    + class.won={game.outcome.is_win()}
  chooser.stet: the way on is offered while the current is off
    - if game.shown.is_won() {
    + if game.outcome.is_win() {

the bars are to scale
  readings.stet: a gauge's bar is out of scale
    - min(66.7 * F64(strength)
    + min(60.0 * F64(strength)
  readings.stet: a gauge's notch is in the wrong place
    - style.left="66.7%"
    + style.left="60%"
  readings.stet: the tags hang at the wrong height
    - (y - camera.top) / camera.height
    + (y - camera.top) / camera.width
  controls.stet: the spool's bar is out of scale
    - 100.0 * F64(@used)
    + 90.0 * F64(@used)
  controls.stet: the star's notch is in the wrong place
    - 100.0 * F64(star_cm)
    + 90.0 * F64(star_cm)

exactly their displayed limits
  readings.stet: a gauge lights up at exactly its limit
    - class.passed={strength > limit}
    + class.passed={strength >= limit}

just over their displayed limits
  readings.stet: a gauge never lights up
    - class.passed={strength > limit}
    + class.passed={strength > 10 * limit}

each bead and boat has its own tag
  readings.stet: every bead's tag is under the first bead
    - tag_below(bead.spot
    + tag_below(game.outcome.beads[0].spot
  readings.stet: every boat's tag is under the first boat
    - tag_below(boat.spot
    + tag_below(game.outcome.boats[0].spot
  readings.stet: one tipped boat turns every boat's tag red
    - class.passed={boat.is_tipped}
    + class.passed={game.outcome.tipped_count() > 0}
  readings.stet: one lifted bead lights every bead's tag
    - class.passed={bead.is_lifted}
    + class.passed={game.outcome.lifted_count() > 0}

no tag covers Regatta's lifted beads
  readings.stet: the tags avoid where the beads lie when they're down
    - bead_box(bead, game.shown.lift_of(bead))
    + bead_box(bead, 0.0)
  readings.stet: the tags are laid out at a laptop's size on a phone
    - tags.client_width > 0
    + tags.client_width > 500

just the bead that's lifted rises
  paint/picture.stet: the wrong boat is drawn on its side
    - if heel.value >= 0.2 { floaters.paint_boat(pen, outcome.boats[i]
    + if heel.value >= 0.2 { floaters.paint_boat(pen, outcome.boats[(i + 1) % outcome.boats.size]
  paint/picture.stet: the wrong boats are drawn upright
    - if heel.value < 0.2 { floaters.paint_boat(pen, outcome.boats[i]
    + if heel.value < 0.2 { floaters.paint_boat(pen, outcome.boats[outcome.boats.size - 1 - i]
  paint/picture.stet: a tipped boat vanishes
    - if heel.value >= 0.2
    + if heel.value >= 2.0
  paint/picture.stet: the wrong bead is drawn lifted
    - outcome.beads[i], lift.value
    + outcome.beads[shown.outcome.beads.size - 1 - i], lift.value
  figures.stet: a tipped boat rises, but stays upright
    - { -1.9 * heel } else { 1.9 * heel }
    + { -0.1 * heel } else { 0.1 * heel }

dots and spikes are drawn on just the sites
  paint/picture.stet: each spike stands on the next site
    - sites[i], size.value
    + sites[(i + 1) % sites.size], size.value
  paint/picture.stet: the forecast shows only while the current is on
    - if not shown.is_on { spikes
    + if shown.is_on { spikes
  paint/spikes.stet: the spikes are mirrored
    - pen.draw_image(picture, x - width
    + pen.draw_image(picture, -x - width
  paint/spikes.stet: small spikes aren't drawn
    - if size < 0.02
    + if size < 0.2
  paint/spikes.stet: calm liquid has spikes
    - if size < 0.02
    + if size < 0.0
  paint/spikes.stet: the forecast has dots on calm liquid
    - if excess == 0 { continue }
    + if excess < 0 { continue }
  paint/spikes.stet: the forecast is turned round
    - project(sites[i])
    + project(sites[sites.size - 1 - i])
  game.stet: the spikes leave out the wire's last piece
    - liquid.spikes(@laid.pieces, @current)
    + liquid.spikes(@laid.pieces[..max(@laid.pieces.size - 1, 0)], @current)

rings mark the beads' spots
  paint/floaters.stet: a boat's ring is smaller than the one that's judged
    - F64(berth))
    + F64(berth - 15))
  paint/floaters.stet: a calm boat's ring is red, and a tipped one's isn't
    - stroke(pen, if boat.is_tipped
    + stroke(pen, if not boat.is_tipped
  paint/floaters.stet: a bead's mark is away from its spot
    - flat_circle(pen, x, y, 62.0)
    + flat_circle(pen, x, -y, 62.0)

a drag lays wire where the pointer goes
  paint/copper.stet: the wire is drawn from the wrong terminal
    - [start] + points
    + [second_terminal] + points

a live wire shows all along its length
  paint/picture.stet: the spikes hide a live wire
    - if shown.is_on { copper
    + if not shown.is_on { copper
  paint/copper.stet: a live wire smothers the spikes
    - "#f07532", 11.0
    + "#f07532", 44.0

the hint's arrows point
  paint/copper.stet: the hint's arrows point backward
    - paint_arrow(pen, piece.from, piece.to)
    + paint_arrow(pen, piece.to, piece.from)

reversing turns the battery round
  paint/tabletop.stet: the battery faces away from its terminals
    - if current == :forward { -1.0 } else { 1.0 }
    + if current == :forward { 1.0 } else { -1.0 }
  paint/picture.stet: the last picture isn't wiped
    - camera.width, camera.height)
    + camera.width, 0)

the picture is still there
  stage.stet: the picture isn't painted again after a resize
    - painted != some((game.shown, scale))
    + painted.map(last => last.0) != some(game.shown)
