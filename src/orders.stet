// The shapes that customers have asked for, and how a pot is judged against one.
import ./grid { Ring, columns, rings }
import ./pot { Pot, Radius }

// The radii go from the bottom ring to the rim.
pub table Order | request: Str                                  | radii: [Radius] {
  cup           | "Narrow at the foot, for the baker's tea."    | [7, 8, 9, 9, 9, 9]
  bowl          | "Wide enough for the miller's porridge."      | [10, 13, 16, 18, 19, 20]
  beaker        | "Tall and flared, for the painter's brushes." | [8, 8, 9, 9, 10, 11, 12, 13, 14]
  jar           | "Round in the belly, for the beekeeper."      | [11, 14, 16, 18, 18, 17, 15, 12, 13]
  bottle        | "Long in the neck, for the apothecary."       | [14, 16, 16, 16, 14, 11, 8, 6, 6, 6, 7]
  vase          | "The potter's own. He has never managed it."  | [9, 12, 15, 17, 18, 17, 14, 11, 8, 8, 10, 13]
}

// Returns none above the requested rim.
pub fn Order.radius(self, ring: Ring) -> Radius? { @radii.get(ring) }

const full_points = 10

table points_for(miss: Int) -> Int {
  0    => full_points
  1    => 8
  2    => 5
  3    => 2
  else => 0
}

// Each cell that was asked for earns points by how close its radius is. Clay above the requested
// rim counts as a cell that earned none.
pub fn Order.percent_match(self, clay: Pot) -> Int {
  var points = 0, judged_cells = 0
  for ring in 0..rings {
    cells = clay.ring(ring)
    if @radius(ring) is some(wanted) {
      points += cells.sum(cell => points_for((cell.radius - wanted).abs()))
      judged_cells += columns
    } else {
      judged_cells += cells.size
    }
  }

  100 * points / (full_points * judged_cells)
}

// The match that earns each star. One star fills the order.
pub const star_marks = [80, 90, 97]

pub type Stars = Int where 0 <= it <= 3

pub fn Order.stars(self, clay: Pot) -> Stars {
  percent = @percent_match(clay)
  star_marks.count(mark => percent >= mark)
}
