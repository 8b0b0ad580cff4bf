// Proves that the rules of shoving are fair, and do no harm.
part of rules

// Another way to look at the platform. Turns and a mirror make all of its symmetries, and a shift
// counts its columns and rows from another corner.
pub type View = same | turned | mirrored | shifted(u8)

pub spec fn View.spot(self, spot: Spot) -> Spot {
  match self {
    :same => spot
    :turned => Spot { column: 12 - spot.row, row: spot.column }
    :mirrored => Spot { column: 12 - spot.column, row: spot.row }
    :shifted(places) => Spot { column: spot.column - places, row: spot.row - places }
  }
}

pub spec fn View.way(self, way: Direction) -> Direction {
  match self {
    :same | :shifted(_) => way
    :turned => right_of(way)
    :mirrored => if is_vertical(way) { way } else { against(way) }
  }
}

pub spec fn View.step(self, step: Direction?) -> Direction? {
  if step is some(way) { some(@way(way)) } else { none }
}

pub spec fn View.effort(self, effort: Effort) -> Effort {
  Effort { heading: @step(effort.heading), power: effort.power }
}

// Whether each robot of one crowd has its image in another, which has no others, in any order.
pub spec fn View.shows(self, crowd: [Pusher], image: [Pusher]) -> Bool {
  every spot: Spot { @shows_spot(crowd, image, spot) }
}

pub spec fn View.shows_spot(self, crowd: [Pusher], image: [Pusher], spot: Spot) -> Bool {
  is_taken(image, @spot(spot)) == is_taken(crowd, spot)
    and effort_at(image, @spot(spot)) == @effort(effort_at(crowd, spot))
}

pub proof fn View.keeps_neighbors(self, spot: Spot, way: Direction) {
  claim @spot(spot.next(way)) == @spot(spot).next(@way(way))

  claim @spot(spot.behind(way)) == @spot(spot).behind(@way(way))

  claim @way(against(way)) == against(@way(way))
}

proof fn View.keeps_pressure(self, crowd: [Pusher], image: [Pusher], spot: Spot, way: Direction) {
  require @shows(crowd, image)
  claim pressure(image, @spot(spot), @way(way)) == pressure(crowd, spot, way)
  decreases spot.room(against(way))

  if feels(crowd, spot, way) { @keeps_pressure(crowd, image, spot.behind(way), way) }
}

proof fn View.keeps_net_pressure(
  self,
  crowd: [Pusher],
  image: [Pusher],
  spot: Spot,
  way: Direction,
) {
  require @shows(crowd, image)
  claim net_pressure(image, @spot(spot), @way(way)) == net_pressure(crowd, spot, way)

  @keeps_neighbors(spot, way)
  @keeps_pressure(crowd, image, spot.behind(way), way)
}

proof fn View.keeps_giving_way(self, crowd: [Pusher], image: [Pusher], spot: Spot, way: Direction) {
  require @shows(crowd, image)
  claim gives_way(image, @spot(spot), @way(way)) == gives_way(crowd, spot, way)

  @keeps_net_pressure(crowd, image, spot, right_of(way))
}

proof fn View.keeps_surplus(self, crowd: [Pusher], image: [Pusher], spot: Spot, way: Direction) {
  require @shows(crowd, image)
  claim surplus(image, @spot(spot), @way(way)) == surplus(crowd, spot, way)
  decreases spot.room(against(way))

  @keeps_giving_way(crowd, image, spot, way)
  if gives_way(crowd, spot, way) { @keeps_surplus(crowd, image, spot.behind(way), way) }
}

proof fn View.keeps_chains(self, crowd: [Pusher], image: [Pusher], spot: Spot, way: Direction) {
  require @shows(crowd, image)
  claim sets_off(image, @spot(spot), @way(way)) == sets_off(crowd, spot, way)
  claim bid(image, @spot(spot), @way(way)) == bid(crowd, spot, way)
  decreases spot.room(way)

  @keeps_surplus(crowd, image, spot, way)
  @keeps_giving_way(crowd, image, spot.next(way), way)
  if surplus(crowd, spot, way) > 0 { @keeps_chains(crowd, image, spot.next(way), way) }
}

proof fn View.keeps_standoff(
  self,
  crowd: [Pusher],
  image: [Pusher],
  spot: Spot,
  way: Direction,
  other: Direction,
) {
  require @shows(crowd, image)
  claim beats(image, @spot(spot), @way(way), @way(other)) == beats(crowd, spot, way, other)

  @keeps_neighbors(spot, way)
  @keeps_chains(crowd, image, spot.next(way).behind(other), other)
}

proof fn View.keeps_wins(self, crowd: [Pusher], image: [Pusher], spot: Spot, way: Direction) {
  require @shows(crowd, image)
  claim wins(image, @spot(spot), @way(way)) == wins(crowd, spot, way)

  @keeps_chains(crowd, image, spot, way)
  @keeps_standoff(crowd, image, spot, way, :north)
  @keeps_standoff(crowd, image, spot, way, :east)
  @keeps_standoff(crowd, image, spot, way, :south)
  @keeps_standoff(crowd, image, spot, way, :west)
}

proof fn View.keeps_winning_way(self, crowd: [Pusher], image: [Pusher], spot: Spot) {
  require @shows(crowd, image)
  claim winning_way(image, @spot(spot)) == @step(winning_way(crowd, spot))

  @keeps_wins(crowd, image, spot, :north)
  if winning_way(crowd, spot) is some(way) { wins_one_way(image, @spot(spot), @way(way)) }
}

proof fn View.keeps_queues(self, crowd: [Pusher], image: [Pusher], spot: Spot, queue: Int) {
  require @shows(crowd, image)
  claim is_stopped_within(image, @spot(spot), queue) == is_stopped_within(crowd, spot, queue)
  decreases max(queue, 0)

  @keeps_winning_way(crowd, image, spot)
  if winning_way(crowd, spot) is some(way) and queue > 0 {
    @keeps_queues(crowd, image, spot.next(way), queue - 1)
  }
}

// Neither the order of the robots nor a turn or a mirror of the platform changes anyone's step.
pub proof fn View.keeps_steps(self, crowd: [Pusher], image: [Pusher], spot: Spot) {
  require @shows(crowd, image)
  claim step(image, @spot(spot)) == @step(step(crowd, spot))

  @keeps_winning_way(crowd, image, spot)
  prove every queue: Queue {
    is_stopped_within(image, @spot(spot), queue.length)
      == is_stopped_within(crowd, spot, queue.length)
  } by {
    @keeps_queues(crowd, image, spot, queue.length)
  }
}

// The rest is about harm, and is worded without the terms of the rules.

proof fn stepper_has_won(crowd: [Pusher], spot: Spot, way: Direction) {
  require step(crowd, spot) == way
  claim wins(crowd, spot, way)
  claim if is_taken(crowd, spot.next(way)) { step(crowd, spot.next(way)) is not none }

  loser_is_stopped(crowd, spot.next(way))
  if is_taken(crowd, spot.next(way)) and is_stopped(crowd, spot.next(way)) {
    waiter_is_stopped(crowd, spot, way)
  }
}

// A robot that's in a chain, and whose next one moves, moves with it.
proof fn chain_moves_as_one(crowd: [Pusher], spot: Spot, way: Direction) {
  require step(crowd, spot) == way, surplus(crowd, spot.behind(way), way) > 0
  claim step(crowd, spot.behind(way)) == way

  back = spot.behind(way)
  prove every other: Direction { beats(crowd, back, way, other) } by {
    sets_off_one_way(crowd, spot, way, other)
  }

  wins_one_way(crowd, back, way)
}

// The push less the resistance of the unbroken line of robots that step this way, up to this one.
pub spec fn moving_push(crowd: [Pusher], spot: Spot, way: Direction) -> Int {
  decreases spot.room(against(way))

  if not is_taken(crowd, spot) or step(crowd, spot) != way { return 0 }
  Effort { heading, power } = effort_at(crowd, spot)
  moving_push(crowd, spot.behind(way), way) + if heading == way { Int(power) } else { -Int(power) }
}

// A robot only moves if it, and those that move with it from behind, push more than they resist.
pub proof fn moving_takes_a_surplus(crowd: [Pusher], spot: Spot, way: Direction) {
  claim if step(crowd, spot) == way { moving_push(crowd, spot, way) > 0 }
  claim if step(crowd, spot) == way { moving_push(crowd, spot, way) == surplus(crowd, spot, way) }
  decreases spot.room(against(way))

  if step(crowd, spot) == way {
    back = spot.behind(way)
    moving_takes_a_surplus(crowd, back, way)
    if surplus(crowd, back, way) > 0 { chain_moves_as_one(crowd, spot, way) }
  }
}

// Two robots never pass through each other.
pub proof fn nobody_swaps(crowd: [Pusher], spot: Spot, way: Direction) {
  claim not (step(crowd, spot) == way and step(crowd, spot.next(way)) == against(way))

  if step(crowd, spot) == way and step(crowd, spot.next(way)) == against(way) {
    sets_off_one_way(crowd, spot.next(way), way, against(way))
  }
}

// Of two robots that meet head on with nobody behind them, neither gains ground unless it's
// stronger.
pub proof fn equal_forces_cancel(crowd: [Pusher], spot: Spot, way: Direction) {
  require effort_at(crowd, spot.next(way))
    == Effort { heading: against(way), power: effort_at(crowd, spot).power }
  require not is_taken(crowd, spot.behind(way))
  claim step(crowd, spot) != way

  if step(crowd, spot) == way {
    stepper_has_won(crowd, spot, way)
    prove gives_way(crowd, spot.next(way), way) and spot.next(way).behind(way) == spot
    prove surplus(crowd, spot, way) <= effort_at(crowd, spot).power
  }
}
