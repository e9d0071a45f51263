// Lemmas about round pots and turned ones, for fairness.stet. They're part of this module because
// they need to know how a pot keeps its cells.
part of pot

// In each ring, all of the clay has that ring's radius.
pub spec fn Pot.has_round_rings(self, ring_radii: [Int; rings]) -> Bool {
  every spot: Spot {
    not @has_clay(spot) or @at(spot).radius == ring_radii[spot.ring]
  }
}

pub proof fn round_rings_have_no_relief(pot: Pot, ring_radii: [Int; rings], spot: Spot) {
  require pot.has_round_rings(ring_radii)

  claim if pot.relief(spot) is some(relief) { relief == 0 }

  if not pot.has_clay(spot) { return }
  radius = ring_radii[spot.ring]
  prove pot.at(spot).radius == radius
  row = pot.cells[spot.ring * columns..(spot.ring + 1) * columns]
  prove every column in 0..columns {
    row[column].thickness == 0 or row[column].radius == radius
  } by {
    other = Spot { ..spot, column }
    prove row[column] == pot.at(other)
    prove not pot.has_clay(other) or pot.at(other).radius == ring_radii[other.ring]
  }

  prove every cell in pot.ring(spot.ring) { cell.radius == radius }
  radii = pot.ring(spot.ring).map(cell => cell.radius)
  prove every each_radius in radii.sorted() { each_radius == radius }
}

// The same pot, facing `angle` columns further right.
pub spec fn is_turned(pot: Pot, turned: Pot, angle: Column) -> Bool {
  every spot: Spot { turned.at(spot.turned(angle)) == pot.at(spot) }
}

pub proof fn turning_keeps_cells(pot: Pot, turned: Pot, angle: Column, ring: Ring) {
  require is_turned(pot, turned, angle)

  claim is_permutation(pot.ring(ring), turned.ring(ring))

  row = pot.cells[ring * columns..(ring + 1) * columns]
  turned_row = turned.cells[ring * columns..(ring + 1) * columns]
  prove every column in 0..columns { turned_row[grid.around(column + angle)] == row[column] } by {
    prove turned.at(Spot { ring, column }.turned(angle)) == pot.at(Spot { ring, column })
  }

  (front, back) = (row[..columns - angle], row[columns - angle..])
  prove turned_row == back + front
}

pub proof fn turning_keeps_relief(pot: Pot, turned: Pot, angle: Column, spot: Spot) {
  require is_turned(pot, turned, angle)

  claim turned.relief(spot.turned(angle)) == pot.relief(spot)

  turning_keeps_cells(pot, turned, angle, spot.ring)
  permutation_map(pot.ring(spot.ring), turned.ring(spot.ring), cell => cell.radius)
  radii = pot.ring(spot.ring).map(cell => cell.radius)
  turned_radii = turned.ring(spot.ring).map(cell => cell.radius)
  prove is_permutation(radii.sorted(), turned_radii.sorted())
  permutation_sorted(radii.sorted(), turned_radii.sorted(), (a, b) => a < b)
  prove radii.sorted() == turned_radii.sorted()
}
