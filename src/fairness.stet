// Proves that a pot's scores depend on its form alone, and that marks can't be skipped.
part of orders

import ./pot { is_turned, round_rings_have_no_relief, turning_keeps_cells, turning_keeps_relief }

pub proof fn her_place_never_changes_the_score(order: Order, pot: Pot, her_column: Column) {
  claim order.target(pot, her_column).score(pot) == order.score(pot)
}

pub proof fn a_round_pot_earns_no_star(order: Order, pot: Pot, ring_radii: [Int; rings]) {
  require order is :mug | :jug | :planter
  require pot.has_round_rings(ring_radii)

  claim order.stars(pot) == 0

  target = order.target(pot, start: 0)
  prove every mark in order.marks() { mark.relief.abs() >= 2 }
  prove every mark in order.marks() { 0 <= points_for_mark(mark, pot, target.turn) <= 5 } by {
    round_rings_have_no_relief(pot, ring_radii, mark.spot(target.turn))
  }

  sum_bounds(order.marks(), mark => points_for_mark(mark, pot, target.turn), 0, 5)
  prove target.mark_points(pot) <= 5 * order.marks().size
  prove order.score(pot).marks is some(marks) and marks <= 50
}

pub proof fn facing_never_changes_the_score(order: Order, pot: Pot, turned: Pot, angle: Column) {
  require is_turned(pot, turned, angle)

  claim order.score(turned) == order.score(pot)

  prove every ring: Ring {
    order.ring_points(turned, ring) == order.ring_points(pot, ring)
      and order.judged_cells(turned, ring) == order.judged_cells(pot, ring)
  } by {
    turning_keeps_ring_points(order, pot, turned, angle, ring)
  }

  sum_same(all_rings, ring => order.ring_points(turned, ring), ring => order.ring_points(pot, ring))
  sum_same(
    all_rings,
    ring => order.judged_cells(turned, ring),
    ring => order.judged_cells(pot, ring),
  )

  // Each pot's best turn has a twin on the other, so neither can rank higher.
  best = order.target(pot, start: 0)
  turned_best = order.target(turned, start: 0)
  turning_keeps_rank(order, pot, turned, angle, best.turn)
  turning_keeps_rank(order, pot, turned, angle, grid.around(turned_best.turn - angle))
  prove turned_best.rank(turned) == best.rank(pot)
}

proof fn turning_keeps_ring_points(order: Order, pot: Pot, turned: Pot, angle: Column, ring: Ring) {
  require is_turned(pot, turned, angle)

  claim order.ring_points(turned, ring) == order.ring_points(pot, ring)
  claim order.judged_cells(turned, ring) == order.judged_cells(pot, ring)

  turning_keeps_cells(pot, turned, angle, ring)
}

proof fn turning_keeps_rank(order: Order, pot: Pot, turned: Pot, angle: Column, turn: Column) {
  require is_turned(pot, turned, angle)

  claim Target { order, turn: grid.around(turn + angle) }.rank(turned)
    == Target { order, turn }.rank(pot)

  twin = grid.around(turn + angle)
  prove every mark in order.marks() {
    points_for_mark(mark, turned, twin) == points_for_mark(mark, pot, turn)
      and order.shape_points_at(turned, mark.spot(twin))
        == order.shape_points_at(pot, mark.spot(turn))
  } by {
    turning_keeps_relief(pot, turned, angle, mark.spot(turn))
    prove mark.spot(twin) == mark.spot(turn).turned(angle)
  }

  sum_same(
    order.marks(),
    mark => points_for_mark(mark, turned, twin),
    mark => points_for_mark(mark, pot, turn),
  )
  sum_same(
    order.marks(),
    mark => order.shape_points_at(turned, mark.spot(twin)),
    mark => order.shape_points_at(pot, mark.spot(turn)),
  )
}
