// Proves that a pot's scores depend on its form alone, and that marks can't be skipped.
part of orders

pub proof fn her_place_never_changes_the_score(order: Order, clay: Pot, her_column: Column) {
  claim order.target(clay, her_column).score(clay) == order.score(clay)
}

pub proof fn a_round_pot_earns_no_star(order: Order, clay: Pot, ring_radii: [Int; rings]) {
  require order is :mug | :jug | :planter
  require clay.has_round_rings(ring_radii)

  claim order.stars(clay) == 0

  target = order.target(clay, start: 0)
  prove every mark in order.marks() { mark.relief.abs() >= 2 }
  prove every mark in order.marks() { 0 <= points_for_mark(mark, clay, target.turn) <= 5 } by {
    pot.round_rings_have_no_relief(clay, ring_radii, mark.spot(target.turn))
  }

  sum_bounds(order.marks(), mark => points_for_mark(mark, clay, target.turn), 0, 5)
  prove target.mark_points(clay) <= 5 * order.marks().size
  prove order.score(clay).marks is some(marks) and marks <= 50
}

pub proof fn facing_never_changes_the_score(order: Order, clay: Pot, turned: Pot, angle: Column) {
  require pot.is_turned(clay, turned, angle)

  claim order.score(turned) == order.score(clay)

  prove every ring: Ring {
    order.ring_points(turned, ring) == order.ring_points(clay, ring)
      and order.judged_cells(turned, ring) == order.judged_cells(clay, ring)
  } by {
    turning_keeps_ring_points(order, clay, turned, angle, ring)
  }

  sum_same(
    all_rings,
    ring => order.ring_points(turned, ring),
    ring => order.ring_points(clay, ring),
  )
  sum_same(
    all_rings,
    ring => order.judged_cells(turned, ring),
    ring => order.judged_cells(clay, ring),
  )

  // Each pot's best turn has a twin on the other, so neither can rank higher.
  best = order.target(clay, start: 0)
  turned_best = order.target(turned, start: 0)
  turning_keeps_rank(order, clay, turned, angle, best.turn)
  turning_keeps_rank(order, clay, turned, angle, grid.around(turned_best.turn - angle))
  prove turned_best.rank(turned) == best.rank(clay)
}

proof fn turning_keeps_ring_points(
  order: Order,
  clay: Pot,
  turned: Pot,
  angle: Column,
  ring: Ring,
) {
  require pot.is_turned(clay, turned, angle)

  claim order.ring_points(turned, ring) == order.ring_points(clay, ring)
  claim order.judged_cells(turned, ring) == order.judged_cells(clay, ring)

  pot.turning_keeps_cells(clay, turned, angle, ring)
}

proof fn turning_keeps_rank(order: Order, clay: Pot, turned: Pot, angle: Column, turn: Column) {
  require pot.is_turned(clay, turned, angle)

  claim Target { order, turn: grid.around(turn + angle) }.rank(turned)
    == Target { order, turn }.rank(clay)

  twin = grid.around(turn + angle)
  prove every mark in order.marks() {
    points_for_mark(mark, turned, twin) == points_for_mark(mark, clay, turn)
      and order.shape_points_at(turned, mark.spot(twin))
        == order.shape_points_at(clay, mark.spot(turn))
  } by {
    pot.turning_keeps_relief(clay, turned, angle, mark.spot(turn))
    prove mark.spot(twin) == mark.spot(turn).turned(angle)
  }

  sum_same(
    order.marks(),
    mark => points_for_mark(mark, turned, twin),
    mark => points_for_mark(mark, clay, turn),
  )
  sum_same(
    order.marks(),
    mark => order.shape_points_at(turned, mark.spot(twin)),
    mark => order.shape_points_at(clay, mark.spot(turn)),
  )
}
