// The player's wire, and the ways that it can be laid and taken up.
import ./dish { Point, first_terminal, grains_per_unit, second_terminal }
import ./field { Piece }

// How much wire a spool holds. It's at least enough to join the terminals.
pub type Allowance = Int where it >= second_terminal.x - first_terminal.x

pub type Wire {
  pub readonly pieces: List<Piece>,
  grains: Size,
  pub readonly length: Size,
  pub readonly allowance: Allowance,
}
  // It's one unbroken wire, which starts at the first terminal and stays under the dish.
  claim @pieces.is_empty() or @pieces[0].from == first_terminal
  claim every i in 1..@pieces.size { @pieces[i].from == @pieces[i - 1].to }
  claim every piece in @pieces { piece.to.is_in_dish() }
  claim every piece in @pieces { piece.from != piece.to }
  // Its pieces are measured finely, and only their total is rounded up to the length that's
  // charged.
  claim @grains == @pieces.sum(piece => piece.from.grains_to(piece.to))
  claim @length == @grains.ceil_div(grains_per_unit)
  // It fits its spool, and enough is always left to reach the second terminal.
  claim @grains + tip_of(@pieces).grains_to(second_terminal) <= @allowance * grains_per_unit
  // That was so at every corner too, which is why it can be laid again from its points.
  claim every i in 0..@pieces.size {
    @pieces[..=i].sum(piece => piece.from.grains_to(piece.to))
        + @pieces[i].to.grains_to(second_terminal)
      <= @allowance * grains_per_unit
  }

fn tip_of(pieces: [Piece]) -> Point { pieces.last()?.to else first_terminal }

pub fn Wire.new(allowance: Allowance) -> Wire {
  claim result.pieces.is_empty() and result.allowance == allowance

  Wire { pieces: [], grains: 0, length: 0, allowance }
}

// The wire from the first terminal through these points, or none if it can't be laid.
pub fn Wire.through(points: [Point], allowance: Allowance) -> Wire? {
  claim if result is some(laid) { laid.allowance == allowance }
  claim if result is some(laid) and has_no_repeats(points) { laid.is_laid_from(points, allowance) }

  // The points of any wire from such a spool give that very wire back.
  claim every original: Wire {
    if original.is_laid_from(points, allowance) { result == original }
  }

  var wire = Wire(allowance)
  for at, point in points {
    invariant wire.allowance == allowance
    invariant if has_no_repeats(points) { wire.is_laid_from(points[..at], allowance) }
    invariant every original: Wire {
      if original.is_laid_from(points, allowance) { wire.pieces == original.pieces[..at] }
    }

    if not wire.extend(point) { return none }
  }

  wire
}

// No point is where the wire's tip already is.
spec fn has_no_repeats(points: [Point]) -> Bool {
  points.first() != first_terminal and every i in 1..points.size { points[i] != points[i - 1] }
}

pub spec fn Wire.is_laid_from(self, points: [Point], allowance: Int) -> Bool {
  @allowance == allowance
    and @pieces.size == points.size
    and every i in 0..points.size { @pieces[i].to == points[i] }
}

// The points that `through` would lay this wire from.
pub fn Wire.points(self) -> List<Point> {
  claim @is_laid_from(result, @allowance)

  @pieces.map(piece => piece.to)
}

pub fn Wire.tip(self) -> Point {
  claim result == if @pieces.is_empty() { first_terminal } else { @pieces[@pieces.size - 1].to }

  tip_of(@pieces)
}

pub fn Wire.is_connected(self) -> Bool {
  // The wire runs from one terminal to the other.
  claim result
    == (@pieces.first()?.from == first_terminal and @pieces.last()?.to == second_terminal)

  @tip() == second_terminal
}

// What would be left on the spool if the wire went straight to the second terminal now.
fn Wire.slack(self) -> Int {
  @allowance - (@grains + @tip().grains_to(second_terminal)).ceil_div(grains_per_unit)
}

// The shortest spool that holds this wire and its way home.
pub fn Wire.needs(self) -> Int { @allowance - @slack() }

pub fn Wire.is_running_out(self) -> Bool { @slack() < dish.centimeter }

fn Wire.can_reach(self, point: Point) -> Bool {
  needed = @tip().grains_to(point) + point.grains_to(second_terminal)
  point.is_in_dish() and @grains + needed <= @allowance * grains_per_unit
}

// The same spool, and the same wire with at most one more piece.
spec fn continues(after: Wire, before: Wire) -> Bool {
  after.allowance == before.allowance
    and (after.pieces == before.pieces
      or after.pieces == before.pieces + [Piece { from: before.tip(), to: after.tip() }])
}

fn Wire.extend(edit self, point: Point) -> Bool {
  claim if result { @tip() == point } else { identical(self, old self) }
  claim continues(self, old self)

  if point == @tip() { return true }
  if not @can_reach(point) { return false }
  from = @tip()
  @pieces.push(Piece { from, to: point })
  @grains += from.grains_to(point)
  @length = @grains.ceil_div(grains_per_unit)
  true
}

// Lays a straight piece toward the target, as far as the dish and the spool allow.
pub fn Wire.lay_toward(edit self, target: Point) {
  claim continues(self, old self)

  // A target that's in the dish is reached, if that leaves enough wire to get home.
  spec needed = (old self).tip().grains_to(target) + target.grains_to(second_terminal)
  spec fits = old @grains + needed <= (old @allowance) * grains_per_unit
  claim if target.is_in_dish() and fits { @tip() == target }

  goal = target.kept_in_dish()
  if @extend(goal) { return }

  // A spool that's nearly out isn't frittered away in pieces of under a millimeter.
  tip = @tip()
  steps = tip.distance_to(goal) / 10
  for step in reverse 1..steps {
    if @extend(tip.toward(goal, F64(step) / F64(steps))) { return }
  }
}

// Moves the tip here, and the last piece follows it. If the spool won't allow that, nothing moves.
pub fn Wire.swing_to(edit self, target: Point) {
  claim @allowance == old @allowance

  var points = @points()
  _ = points.pop()
  points.push(target.kept_in_dish())
  if Wire.through(points, @allowance) is some(swung) { self = swung }
}

// Runs the wire straight to the second terminal, which can never fail.
pub fn Wire.connect(edit self) {
  claim @is_connected() and continues(self, old self)

  _ = @extend(second_terminal)
}

// Takes up about this much from the tip.
pub fn Wire.reel_in(edit self, amount: Int) {
  claim @allowance == old @allowance

  // What's left is the start of the old wire, though its last piece may have been cut.
  claim @pieces.size <= old @pieces.size
  claim every i in 0..@pieces.size - 1 { @pieces[i] == (old @pieces)[i] }

  var kept = @points(), owed = amount * grains_per_unit
  for at, piece in reverse @pieces {
    invariant kept.size == at and every i in 0..kept.size { kept[i] == @pieces[i].to }

    length = piece.from.grains_to(piece.to)
    _ = kept.pop()
    if length >= owed {
      prove has_no_repeats(kept)

      // The wire had enough to get home from each of its corners, so its start fits.
      self = Wire.through(kept, @allowance) else panic("part of a wire outgrew its spool")
      @lay_toward(piece.to.toward(piece.from, F64(owed) / F64(length)))
      return
    }

    owed -= length
  }

  self = Wire(@allowance)
}
