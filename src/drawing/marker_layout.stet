// Finds room for the numbered markers. All of this is measured in the page's pixels.
import math { tau }
import random { Rng }
import ../dice { between }
import ../geometry { Bounds, Point, Segment, contains, distance, heading, side }

pub const marker_radius = 10.5

// The least room between a marker and anything that it mustn't cover.
const clearance = 3.0

// At best, this much of a line shows between a marker and its target.
const best_gap = 7.0

// A spot costs the extra length of its line. That counts double at this length, and so on.
const long_line = 50.0

// Each fault costs this much more.
const hidden_line_cost = 5000.0
const struck_name_cost = 4000.0
const struck_target_cost = 2000.0
const hidden_target_cost = 1000.0
const crossed_line_cost = 1500.0
const hidden_gate_cost = 30.0

// In each round, every marker tries one move. It may take a spot that's worse by about the
// tolerance, which falls from the first of these to the last.
const rounds = 4000
const first_tolerance = 1500.0
const last_tolerance = 2.0

// The thing that a marker stands for reaches about `radius` from `at`.
pub data Target { at: Point, radius: F64 }

fn Target.is_under(self, spot: Point) -> Bool { distance(spot, @at) < marker_radius + @radius }

// A name or a roof. The circle round it is a quick way to tell that it's far off.
pub type Obstacle { corners: List<Point>, middle: Point, radius: F64 }

pub fn Obstacle.new(corners: [Point]) -> Obstacle {
  bounds = Bounds.around(corners)
  Obstacle { corners, middle: bounds.middle(), radius: bounds.size().length() / 2.0 }
}

fn Obstacle.is_within(self, reach: F64, spot: Point) -> Bool {
  distance(@middle, spot) < @radius + reach
    and (contains(@corners, spot)
      or any at in 0..@corners.size { side(@corners, at).distance_to(spot) < reach })
}

fn Obstacle.is_struck_by(self, line: Segment) -> Bool {
  line.distance_to(@middle) < @radius + clearance
    and geometry.gap_between(@corners, [line.from, line.to]) < clearance
}

// A marker never covers a name or a roof. It would rather not sit on a gate, which it might seem to
// stand for.
pub data Scene {
  map: Bounds,
  names: List<Obstacle>,
  roofs: List<Obstacle>,
  gates: List<Target>,
  targets: List<Target>,
}

// Here and below, `others` has the line from each other marker to its target.
fn Scene.has_room(self, spot: Point, others: [Segment]) -> Bool {
  reach = marker_radius + clearance
  @map.grown(-reach).has(spot)
    and others.all(other => distance(other.from, spot) >= marker_radius + reach)
    and not @roofs.any(roof => roof.is_within(reach, spot))
    and not @names.any(name => name.is_within(reach, spot))
}

// Returns how hard two markers make each other to follow.
fn tangle(first: Segment, second: Segment) -> F64 {
  var cost = 0.0
  if first.distance_to(second.from) < marker_radius + clearance { cost += hidden_line_cost }
  if second.distance_to(first.from) < marker_radius + clearance { cost += hidden_line_cost }
  if first.crossing(second) is not none { cost += crossed_line_cost }
  cost
}

fn Scene.cost(self, index: Size, spot: Point, others: [Segment]) -> F64 {
  line = Segment { from: spot, to: @targets[index].at }
  extra = (line.length() - @targets[index].radius - marker_radius - best_gap).abs()
  var cost = extra * (1.0 + extra / long_line)
  cost += others.sum(other => tangle(line, other))
  cost += struck_name_cost * F64(@names.count(name => name.is_struck_by(line)))
  cost += hidden_gate_cost * F64(@gates.count(gate => gate.is_under(spot)))
  for at, target in @targets {
    if at == index { continue }
    if target.is_under(spot) { cost += hidden_target_cost }

    // A line that passes another target may seem to end there.
    closeness = 1.0 - line.distance_to(target.at) / (target.radius + clearance)
    if closeness > 0.0 { cost += struck_target_cost * closeness * closeness }
  }

  cost
}

// Spirals out from the target until there's room.
fn Scene.first_spot(self, target: Target, others: [Segment]) -> Point {
  var reach = target.radius + marker_radius, angle = 0.0
  while reach < @map.size().length() {
    spot = target.at + heading(angle).scale(reach)
    if @has_room(spot, others) { return spot }
    angle += marker_radius / reach
    reach += marker_radius / reach
  }

  panic("a map has room for far more markers than a directory has")
}

// Returns a nudge, a slide along the line, or a jump to any side of the target.
fn random_move(line: Segment, edit rng: Rng) -> Point {
  step = heading(between(edit rng, 0.0, tau)).scale(rng.float())
  match rng.below(4) {
    0 | 1 => line.from + step.scale(2.0 * marker_radius)
    2 => line.to.mix(line.from, between(edit rng, 0.4, 1.6))
    else => line.to + step.scale(line.length() + 60.0)
  }
}

fn is_accepted(loss: F64, tolerance: F64, edit rng: Rng) -> Bool {
  rng.float() < (-loss / tolerance).exp()
}

fn Scene.try_move(self, edit lines: List<Segment>, index: Size, tolerance: F64, edit rng: Rng) {
  var line = lines.remove(index)
  spot = random_move(line, edit rng)
  if not @targets[index].is_under(spot) and @has_room(spot, lines) {
    loss = @cost(index, spot, lines) - @cost(index, line.from, lines)
    if is_accepted(loss, tolerance, edit rng) { line.from = spot }
  }

  lines.insert(index, line)
}

fn Scene.cost_of(self, indexes: [Size], lines: [Segment]) -> F64 {
  indexes.sum(index => @cost(index, lines[index].from, lines[..index] + lines[index + 1..]))
}

// Two markers whose lines cross may each be in the other's best spot, so neither could move alone.
fn Scene.try_swap(self, edit lines: List<Segment>, index: Size, tolerance: F64, edit rng: Rng) {
  other = lines.find_where(line => line.crossing(lines[index]) is not none) else return
  var swapped = copy lines
  swapped[index].from = lines[other].from
  swapped[other].from = lines[index].from
  pair: List<Size> = [index, other]
  if pair.any(each => @targets[each].is_under(swapped[each].from)) { return }
  loss = @cost_of(pair, swapped) - @cost_of(pair, lines)
  if is_accepted(loss, tolerance, edit rng) { lines = swapped }
}

// Returns a line for each target, from the middle of its marker. This is simulated annealing. If
// each marker just took its best spot, the first few would wall in a crowd and leave no way
// through.
pub fn Scene.lay_out(self) -> List<Segment> {
  var lines = List<Segment>(), rng = random.new(1)
  for target in @targets {
    lines.push(Segment { from: @first_spot(target, lines), to: target.at })
  }

  for round in 0..rounds {
    tolerance = first_tolerance * (last_tolerance / first_tolerance).pow(F64(round) / F64(rounds))
    for index in 0..lines.size {
      @try_move(edit lines, index, tolerance, edit rng)
      if round % 4 == 0 { @try_swap(edit lines, index, tolerance, edit rng) }
    }
  }

  lines
}
