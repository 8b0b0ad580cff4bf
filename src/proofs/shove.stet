// The terms and lemmas of the proof that the referee follows the rules of shoving.
part of shove

spec fn is_on_the_platform(crowd: [Pusher]) -> Bool {
  every square: Square {
    if rules.is_taken(crowd, spot_of(square)) { is_placed(square) }
  }
}

spec fn is_crowd(bodies: [Body]) -> Bool {
  is_on_the_platform(crowd_of(bodies))
    and every i in 0..bodies.size { find(crowd_of(bodies), spot_of(bodies[i].square)) == i }
}

// The square of a spot, which has to be on the grid.
spec fn square_of(spot: rules.Spot) -> Square {
  opaque

  claim if 0 <= spot.column < 16 and 0 <= spot.row < 16 { spot_of(result) == spot }

  Square(16 * spot.row.clamp(0, 15) + spot.column.clamp(0, 15))
}

// Whether the tables have the efforts of the first `count` robots, and no others.
spec fn Referee.has_efforts(self, crowd: [Pusher], count: Int) -> Bool {
  every square: Square {
    if 0 <= find(crowd, spot_of(square)) < count {
      @efforts[square] == rules.effort_at(crowd, spot_of(square))
        and @feels[square] == felt_axes(@efforts[square])
    } else {
      @feels[square] == no_axis
    }
  }
}

spec fn yielding_axis_at(crowd: [Pusher], square: Square) -> Axes {
  if gives_way(crowd, spot_of(square), :south) { return vertical }
  if gives_way(crowd, spot_of(square), :east) { horizontal } else { no_axis }
}

spec fn has_yielding(yields: [Axes; square_count], crowd: [Pusher], count: Int) -> Bool {
  every square: Square {
    yields[square]
      == if 0 <= find(crowd, spot_of(square)) < count {
        yielding_axis_at(crowd, square)
      } else {
        no_axis
      }
  }
}

spec fn Referee.is_ready(self, crowd: [Pusher]) -> Bool {
  @has_efforts(crowd, crowd.size) and has_yielding(@yields, crowd, crowd.size)
}

proof fn yielding_is_giving_way(
  yields: [Axes; square_count],
  crowd: [Pusher],
  square: Square,
  way: Direction,
) {
  require has_yielding(yields, crowd, crowd.size)
  claim gives_way(crowd, spot_of(square), way) == (yields[square] == axis_of(way))
  claim gives_way(crowd, spot_of(square), way) == (yields[square] & axis_of(way) != 0)
}

// The push that's left at a square, going by the tables.
spec fn carried(
  efforts: [Effort; square_count],
  axes: [Axes; square_count],
  square: Square,
  way: Direction,
) -> Int {
  claim result >= 0
  decreases spot_of(square).room(against(way))

  if not is_placed(square) or axes[square] & axis_of(way) == 0 { return 0 }
  max(
    efforts[square].push(way) + carried(efforts, axes, square_of(spot_of(square).behind(way)), way),
    0,
  )
}

proof fn feeling_carries_pressure(
  referee: Referee,
  crowd: [Pusher],
  square: Square,
  way: Direction,
) {
  require referee.has_efforts(crowd, crowd.size), is_on_the_platform(crowd)
  claim carried(referee.efforts, referee.feels, square, way)
    == rules.pressure(crowd, spot_of(square), way)
  decreases spot_of(square).room(against(way))

  if rules.feels(crowd, spot_of(square), way) {
    feeling_carries_pressure(referee, crowd, square_of(spot_of(square).behind(way)), way)
  }
}

proof fn yielding_carries_surplus(
  referee: Referee,
  crowd: [Pusher],
  square: Square,
  way: Direction,
) {
  require referee.is_ready(crowd), is_on_the_platform(crowd)
  claim carried(referee.efforts, referee.yields, square, way)
    == rules.surplus(crowd, spot_of(square), way)
  decreases spot_of(square).room(against(way))

  yielding_is_giving_way(referee.yields, crowd, square, way)
  if gives_way(crowd, spot_of(square), way) {
    yielding_carries_surplus(referee, crowd, square_of(spot_of(square).behind(way)), way)
  }
}

spec fn is_going(intended: [Move; square_count], square: Square) -> Bool {
  intended[square].bid != bids.staying
}

spec fn leads(crowd: [Pusher], square: Square, way: Direction) -> Bool {
  sets_off(crowd, spot_of(square), way) and not gives_way(crowd, spot_of(square).next(way), way)
}

// The way that a move goes, if it's a step.
spec fn way_of(move: Move) -> Direction {
  opaque

  claim every way: Direction {
    if spot_of(move.to) == spot_of(move.from).next(way) { result == way }
  }

  if move.to == move.from + 1 { return :east }
  if move.to == move.from - 1 { return :west }
  if move.to > move.from { :south } else { :north }
}

// Whether a move stays on its square, or is the one that its chain intends.
spec fn is_sound_move(move: Move, crowd: [Pusher], square: Square) -> Bool {
  move.from == square
    and if move.bid == bids.staying {
      move.to == square
    } else {
      sets_off(crowd, spot_of(square), way_of(move))
        and spot_of(move.to) == spot_of(square).next(way_of(move))
        and move.bid == rules.bid(crowd, spot_of(square), way_of(move))
    }
}

spec fn is_plan(move: Move, crowd: [Pusher], square: Square) -> Bool {
  is_sound_move(move, crowd, square) and every way: Direction {
    if sets_off(crowd, spot_of(square), way) { move.bid != bids.staying and way_of(move) == way }
  }
}

spec fn is_sound(intended: [Move; square_count], crowd: [Pusher]) -> Bool {
  every square: Square {
    if rules.is_taken(crowd, spot_of(square)) { is_sound_move(intended[square], crowd, square) }
  }
}

// Whether a robot is going, if the next one in its chain is.
spec fn keeps_up(
  intended: [Move; square_count],
  crowd: [Pusher],
  square: Square,
  way: Direction,
) -> Bool {
  opaque
  ahead = spot_of(square).next(way)
  if sets_off(crowd, spot_of(square), way)
      and gives_way(crowd, ahead, way)
      and is_going(intended, square_of(ahead)) {
    is_going(intended, square)
  }
}

spec fn has_whole_chains(intended: [Move; square_count], crowd: [Pusher]) -> Bool {
  every square: Square {
    every way: Direction { keeps_up(intended, crowd, square, way) }
  }
}

// The chain that's being recorded hasn't yet got to `next_up`.
spec fn has_whole_chains_but(
  intended: [Move; square_count],
  crowd: [Pusher],
  next_up: Square,
) -> Bool {
  every square: Square {
    every way: Direction { square == next_up or keeps_up(intended, crowd, square, way) }
  }
}

proof fn chain_grows(
  before: [Move; square_count],
  after: [Move; square_count],
  crowd: [Pusher],
  square: Square,
  back: Square,
  way: Direction,
) {
  require has_whole_chains_but(before, crowd, square),
    is_going(after, square),
    sets_off(crowd, spot_of(square), way)
  require spot_of(back) == spot_of(square).behind(way)
  require every other: Square { other == square or after[other] == before[other] }
  claim has_whole_chains_but(after, crowd, back)
  claim if rules.surplus(crowd, spot_of(back), way) == 0 { has_whole_chains(after, crowd) }

  prove every other: Square {
    every heading: Direction {
      (other == back and heading == way and sets_off(crowd, spot_of(back), way))
        or keeps_up(after, crowd, other, heading)
    }
  } by {
    rules.sets_off_one_way(crowd, spot_of(square), way, heading)
  }
}

spec fn leaders_are_going(intended: [Move; square_count], crowd: [Pusher]) -> Bool {
  every square: Square {
    every way: Direction {
      if leads(crowd, square, way) { is_going(intended, square) }
    }
  }
}

proof fn chain_is_going(
  intended: [Move; square_count],
  crowd: [Pusher],
  square: Square,
  way: Direction,
) {
  require has_whole_chains(intended, crowd), leaders_are_going(intended, crowd)
  claim if sets_off(crowd, spot_of(square), way) { is_going(intended, square) }
  decreases spot_of(square).room(way)

  ahead = spot_of(square).next(way)
  if sets_off(crowd, spot_of(square), way) and gives_way(crowd, ahead, way) {
    chain_is_going(intended, crowd, square_of(ahead), way)
  }
}

proof fn all_chains_are_planned(intended: [Move; square_count], crowd: [Pusher], square: Square) {
  require has_whole_chains(intended, crowd), leaders_are_going(intended, crowd)
  require is_sound_move(intended[square], crowd, square)
  claim is_plan(intended[square], crowd, square)

  prove every way: Direction {
    if sets_off(crowd, spot_of(square), way) {
      is_going(intended, square) and way_of(intended[square]) == way
    }
  } by {
    chain_is_going(intended, crowd, square, way)
    rules.sets_off_one_way(crowd, spot_of(square), way, way_of(intended[square]))
  }
}

spec fn are_plans(bodies: [Body], moves: [Move]) -> Bool {
  is_crowd(bodies)
    and moves.size == bodies.size
    and every i in 0..bodies.size { is_plan(moves[i], crowd_of(bodies), bodies[i].square) }
}

proof fn outbidding_wins(bodies: [Body], plans: [Move], i: Int) {
  require are_plans(bodies, plans),
    0 <= i < plans.size,
    plans[i].bid != bids.staying,
    bids.outbids(plans, i, plans.size)
  claim rules.wins(crowd_of(bodies), spot_of(bodies[i].square), way_of(plans[i]))

  (crowd, spot, way) = (crowd_of(bodies), spot_of(bodies[i].square), way_of(plans[i]))
  prove every other: Direction { rules.beats(crowd, spot, way, other) }
}

proof fn outbid_is_stopped(bodies: [Body], plans: [Move], i: Int, j: Int) {
  require are_plans(bodies, plans), 0 <= i < plans.size, 0 <= j < plans.size, i != j
  require plans[i].bid != bids.staying, plans[j].to == plans[i].to, plans[j].bid >= plans[i].bid
  claim rules.is_stopped(crowd_of(bodies), spot_of(bodies[i].square))

  (crowd, spot, way) = (crowd_of(bodies), spot_of(bodies[i].square), way_of(plans[i]))
  if plans[j].bid == bids.staying {
    rules.waiter_is_stopped(crowd, spot, way)
  } else {
    rules.loser_is_stopped(crowd, spot)
  }
}

proof fn stuck_is_stopped(bodies: [Body], plans: [Move], i: Int, queue: Int) {
  require are_plans(bodies, plans), 0 <= i < plans.size, bids.is_stuck_within(plans, i, queue)
  claim rules.is_stopped(crowd_of(bodies), spot_of(bodies[i].square))
  decreases max(queue, 0)

  (crowd, spot) = (crowd_of(bodies), spot_of(bodies[i].square))
  if plans[i].bid == bids.staying {} else if not bids.outbids(plans, i, plans.size) {
    prove every j in 0..plans.size {
      if j != i and plans[j].to == plans[i].to and plans[j].bid >= plans[i].bid {
        rules.is_stopped(crowd, spot)
      }
    } by {
      outbid_is_stopped(bodies, plans, i, j)
    }
  } else {
    prove every j in 0..plans.size {
      if plans[j].from == plans[i].to and bids.is_stuck_within(plans, j, queue - 1) {
        rules.is_stopped(crowd, spot)
      }
    } by {
      stuck_is_stopped(bodies, plans, j, queue - 1)
      rules.waiter_is_stopped(crowd, spot, way_of(plans[i]))
    }
  }
}

spec fn steps_of(moves: [Move]) -> [Direction?] {
  opaque

  claim result.size == moves.size and every i in 0..moves.size {
    result[i] == if moves[i].bid == bids.staying { none } else { some(way_of(moves[i])) }
  }

  moves.map(move => if move.bid == bids.staying { none } else { some(way_of(move)) })
}

spec fn follow_the_rules(bodies: [Body], moves: [Move]) -> Bool {
  moves.size == bodies.size and every i in 0..bodies.size {
    spot_of(moves[i].to)
      == spot_of(bodies[i].square).after(rules.step(crowd_of(bodies), spot_of(bodies[i].square)))
  }
}

proof fn mover_has_room(bodies: [Body], plans: [Move], moves: [Move], i: Int) {
  require are_plans(bodies, plans),
    bids.end_apart(moves),
    bids.only_winners_move(moves, plans),
    0 <= i < plans.size
  claim rules.has_room(crowd_of(bodies), steps_of(moves), i)

  if moves[i].bid != bids.staying { outbidding_wins(bodies, plans, i) }
}

proof fn auction_follows_the_rules(bodies: [Body], plans: [Move], moves: [Move], queue: Int) {
  require are_plans(bodies, plans), bids.end_apart(moves), bids.only_winners_move(moves, plans)
  require bids.only_stuck_stay(moves, plans, queue)
  claim follow_the_rules(bodies, moves)

  (crowd, steps) = (crowd_of(bodies), steps_of(moves))
  prove every i in 0..bodies.size { rules.has_room(crowd, steps, i) } by {
    mover_has_room(bodies, plans, moves, i)
  }

  prove every i in 0..bodies.size {
    if steps[i] is none { rules.is_stopped(crowd, crowd[i].spot) }
  } by {
    stuck_is_stopped(bodies, plans, i, queue)
  }

  prove every i in 0..bodies.size {
    spot_of(moves[i].to)
      == spot_of(bodies[i].square).after(rules.step(crowd, spot_of(bodies[i].square)))
  } by {
    rules.settled_steps_are_the_rules(crowd, steps, i)
  }
}
