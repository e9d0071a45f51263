// The shapes that customers have asked for, and how a pot is judged against one.
part fairness

import ./grid { Column, Ring, Spot, columns, columns_rightward, rings }
import ./marks { Decoration, Mark }
import ./pot { Pot, Radius }

// The radii go from the bottom ring to the rim.
pub table Order | request: Str                                  | radii: [Radius] {
  cup           | "Narrow at the foot, for the baker's tea."    | [7, 8, 9, 9, 9, 9]
  bowl          | "Wide enough for the miller's porridge."      | [10, 13, 16, 18, 19, 20]
  beaker        | "Tall and flared, for the painter's brushes." | [8, 8, 9, 9, 10, 11, 12, 13, 14]
  jar           | "Round in the belly, for the beekeeper."      | [11, 14, 16, 18, 18, 17, 15, 12, 13]
  bottle        | "Long in the neck, for the apothecary."       | [14, 16, 16, 16, 14, 11, 8, 6, 6, 6, 7]
  vase          | "The potter's own. He has never managed it."  | [9, 12, 15, 17, 18, 17, 14, 11, 8, 8, 10, 13]
  mug           | "With a thumb rest, for the ferryman."        | [9, 10, 10, 10, 10, 10]
  jug           | "With a spout, for the dairymaid's milk."     | [10, 12, 13, 13, 12, 10, 9, 10]
  planter       | "With four flutes, for the gardener's fern."  | [12, 14, 15, 16, 16, 17]
}

pub fn Order.decoration(self) -> Decoration? {
  match self {
    :cup | :bowl | :beaker | :jar | :bottle | :vase => none
    :mug => Decoration.thumb_rest
    :jug => Decoration.spout
    :planter => Decoration.flutes
  }
}

pub fn Order.marks(self) -> [Mark] {
  claim result.size <= columns

  decoration = @decoration() else return []
  decoration.marks
}

// Returns none above the requested rim.
pub fn Order.radius(self, ring: Ring) -> Radius? { @radii.get(ring) }

const full_points = 10

table points_for(miss: Int) -> Int {
  0    => full_points
  1    => 8
  2    => 5
  3    => 2
  else => 0
}

// A cell earns points by how close its radius is to the one that was asked for.
fn Order.shape_points_at(self, pot: Pot, spot: Spot) -> Int {
  wanted = @radius(spot.ring) else return 0
  if pot.has_clay(spot) { points_for((pot.at(spot).radius - wanted).abs()) } else { 0 }
}

// An order, turned so that its leftmost mark is in column `turn`.
pub data Target { order: Order, turn: Column }

// The relief that's wanted here. It's none for a cell that isn't marked.
pub fn Target.mark(self, spot: Spot) -> Int? {
  mark = try @order.marks().first_where(it => it.spot(@turn) == spot)
  mark.relief
}

// The radius that's wanted here, allowing for any mark. It's none above the requested rim.
pub fn Target.radius(self, spot: Spot) -> Radius? {
  (try @order.radius(spot.ring)) + (@mark(spot) else 0)
}

// A marked cell's mark less its relief. It's none if the cell isn't marked, or has no clay.
pub fn Target.miss(self, pot: Pot, spot: Spot) -> Int? {
  (try @mark(spot)) - (try pot.relief(spot))
}

// Whether a marked cell has further to go the way of its mark.
pub fn Target.falls_short(self, pot: Pot, spot: Spot) -> Bool {
  @mark(spot) is some(mark) and @miss(pot, spot) is some(miss) and miss.sign() == mark.sign()
}

fn Target.mark_points(self, pot: Pot) -> Int {
  claim 0 <= result <= full_points * @order.marks().size

  @order.marks().sum(mark => points_for_mark(mark, pot, @turn))
}

fn points_for_mark(mark: Mark, pot: Pot, turn: Column) -> Int {
  relief = pot.relief(mark.spot(turn)) else return 0
  points_for((mark.relief - relief).abs())
}

// What the marked cells would have earned for shape, if they weren't left out of it.
fn Target.forgone_points(self, pot: Pot) -> Int {
  claim 0 <= result <= full_points * @order.marks().size

  @order.marks().sum(mark => @order.shape_points_at(pot, mark.spot(@turn)))
}

// Finds the turn with the most points for marks, and then for shape. If turns tie, it's the first
// that's found going left from `start`.
pub fn Order.target(self, pot: Pot, start: Column) -> Target {
  claim result.order == self
  claim every turn: Column {
    other = Target { order: self, turn }
    other.rank(pot) < result.rank(pot)
      or (other.rank(pot) == result.rank(pot)
        and columns_rightward(result.turn, start) <= columns_rightward(turn, start))
  }

  var best = Target { order: self, turn: start }
  for steps in 1..columns {
    invariant best.order == self and columns_rightward(best.turn, start) < steps
    invariant every turn: Column {
      other = Target { order: self, turn }
      columns_rightward(turn, start) >= steps
        or other.rank(pot) < best.rank(pot)
        or (other.rank(pot) == best.rank(pot)
          and columns_rightward(best.turn, start) <= columns_rightward(turn, start))
    }

    next = Target { order: self, turn: grid.around(start - steps) }
    if next.rank(pot) > best.rank(pot) { best = next }
  }

  best
}

fn Target.rank(self, pot: Pot) -> (Int, Int) { (@mark_points(pot), -@forgone_points(pot)) }

// Both are percentages. An order that has no marks has no score for them.
pub data Score { shape: Int, marks: Int? }

// Turns that tie have the same score, so it doesn't matter where the search starts.
pub fn Order.score(self, pot: Pot) -> Score { @target(pot, start: 0).score(pot) }

fn Order.ring_points(self, pot: Pot, ring: Ring) -> Int {
  claim 0 <= result <= full_points * columns

  wanted = @radius(ring) else return 0
  pot.ring(ring).sum(cell => points_for((cell.radius - wanted).abs()))
}

// Clay above the requested rim counts against the shape, as a cell that earned no points.
fn Order.judged_cells(self, pot: Pot, ring: Ring) -> Int {
  claim 0 <= result <= columns

  if @radius(ring) is none { pot.ring(ring).size } else { columns }
}

const all_rings: List<Ring> = List.filled_by(rings, ring => ring)

fn Target.score(self, pot: Pot) -> Score {
  points = all_rings.sum(ring => @order.ring_points(pot, ring))
  judged_cells = all_rings.sum(ring => @order.judged_cells(pot, ring))
  marked_cells = @order.marks().size
  Score {
    shape: percent(points - @forgone_points(pot), judged_cells - marked_cells),
    marks: if marked_cells == 0 { none } else { percent(@mark_points(pot), marked_cells) },
  }
}

fn percent(points: Int, cells: Int) -> Int { 100 * points / (full_points * cells) }

pub fn Score.percent_match(self) -> Int { min(@shape, @marks else @shape) }

// The match that earns each star. One star fills the order.
pub const star_thresholds = [80, 90, 97]

pub type Stars = Int where 0 <= it <= 3

pub fn Score.stars(self) -> Stars {
  star_thresholds.count(threshold => @percent_match() >= threshold)
}

pub fn Order.stars(self, pot: Pot) -> Stars { @score(pot).stars() }
