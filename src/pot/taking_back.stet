// How a step's footprint is taken out of the clay again.
part of pot

// What one step did to the pot.
pub data Footprint { before: Pot, after: Pot }

// Gives the cells that a step changed their old shape. A slump may since have moved clay into or
// out of them, so this returns false, and changes nothing, if it would make or lose any.
pub fn Pot.erase(edit self, footprint: Footprint) -> Bool {
  proved require fills_same_cells(footprint.after, self)

  claim result == (old self).can_erase(footprint)
  claim if result { is_erased_once(old self, self, footprint) } else { self == old self }
  claim if result { fills_same_cells(footprint.before, self) }

  // It always works unless something else has moved the wall.
  claim if has_same_wall(footprint.after, old self) { result }

  proof an_unmoved_wall_can_be_erased(self, footprint)

  // Taken back at once, a step leaves no trace, even if it wore a cell down into wetter clay.
  if @cells == footprint.after.cells {
    @cells = footprint.before.cells
    return true
  }

  cells = List.filled_by(rings * columns, at => @cell_without(footprint, spot_at(at)))
  proof owed_clay_adds_up(self, footprint, cells)

  // The sum can't overflow on the way, since no cell has more than all of the clay.
  prove every cell in cells { cell.thickness <= total_clay }
  prove every n in 0..=cells.size {
    0 <= cells[..n].sum(cell => cell.thickness) <= n * total_clay
  }

  if cells.sum(cell => cell.thickness) != total_clay { return false }
  @cells = cells
  true
}

fn Pot.cell_without(self, footprint: Footprint, spot: Spot) -> Cell {
  (was, pressed) = (footprint.before.at(spot), footprint.after.at(spot))
  if was.thickness == pressed.thickness and was.radius == pressed.radius { return @at(spot) }
  if @has_clay(spot) { return Cell { ..was, wetness: @at(spot).wetness } }

  below = spot.neighbor(:down) else panic("the bottom ring always has clay")
  Cell { ..was, wetness: @at(below).wetness }
}

pub spec fn fills_same_cells(before: Pot, after: Pot) -> Bool {
  every spot: Spot { after.has_clay(spot) == before.has_clay(spot) }
}

// The cell whose shape this spot is to have, once the step is taken back.
spec fn Pot.shape_owed(self, footprint: Footprint, spot: Spot) -> Cell {
  was = footprint.before.at(spot)
  if has_same_shape(was, footprint.after.at(spot)) { @at(spot) } else { was }
}

pub spec fn Pot.can_erase(self, footprint: Footprint) -> Bool {
  range_list(0, rings * columns).sum(at => @shape_owed(footprint, spot_at(at)).thickness)
    == total_clay
}

proof fn owed_clay_adds_up(pot: Pot, footprint: Footprint, cells: [Cell]) {
  require cells.size == rings * columns
  require every at, cell in cells {
    cell.thickness == pot.shape_owed(footprint, spot_at(at)).thickness
  }

  claim pot.can_erase(footprint) == (cells.sum(cell => cell.thickness) == total_clay)
}

proof fn an_unmoved_wall_can_be_erased(pot: Pot, footprint: Footprint) {
  claim if has_same_wall(footprint.after, pot) { pot.can_erase(footprint) }

  if not has_same_wall(footprint.after, pot) { return }

  owed_clay_adds_up(pot, footprint, footprint.before.cells)
}

// All that taking a step back does to the pot.
pub spec fn is_erased_once(before: Pot, after: Pot, footprint: Footprint) -> Bool {
  if before.cells == footprint.after.cells { return after.cells == footprint.before.cells }
  every spot: Spot {
    source = if before.has_clay(spot) { spot } else { spot.neighbor(:down) else spot }
    has_same_shape(before.shape_owed(footprint, spot), after.at(spot))
      and (not after.has_clay(spot) or after.at(spot).wetness == before.at(source).wetness)
  }
}
