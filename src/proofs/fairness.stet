// Proves that the rules of shoving are fair, and do no harm.
part of rules

// Another way to look at the platform. Turns and a mirror make all of its symmetries, and a shift
// counts its columns and rows from another corner.
pub type View = same | turned | mirrored | shifted(u8)

pub spec fn View.spot(self, spot: Spot) -> Spot {
  match self {
    :same => spot
    :turned => Spot { column: 12 - spot.row, row: spot.column }
    :mirrored => Spot { column: 12 - spot.column, row: spot.row }
    :shifted(places) => Spot { column: spot.column - places, row: spot.row - places }
  }
}

pub spec fn View.way(self, way: Direction) -> Direction {
  match self {
    :same | :shifted(_) => way
    :turned => right_of(way)
    :mirrored => if is_vertical(way) { way } else { against(way) }
  }
}

pub spec fn View.step(self, step: Direction?) -> Direction? {
  if step is some(way) { some(@way(way)) } else { none }
}

pub spec fn View.effort(self, effort: Effort) -> Effort {
  Effort { heading: @step(effort.heading), power: effort.power }
}

// Whether each robot of one crowd has its image in another, which has no others, in any order.
pub spec fn View.shows(self, crowd: [Pusher], image: [Pusher]) -> Bool {
  every spot: Spot { @shows_spot(crowd, image, spot) }
}

pub spec fn View.shows_spot(self, crowd: [Pusher], image: [Pusher], spot: Spot) -> Bool {
  is_taken(image, @spot(spot)) == is_taken(crowd, spot)
    and effort_at(image, @spot(spot)) == @effort(effort_at(crowd, spot))
}

pub proof fn View.keeps_neighbors(self, spot: Spot, way: Direction) {
  claim @spot(spot.next(way)) == @spot(spot).next(@way(way)) by {
    cases self
    cases way
  }

  claim @spot(spot.behind(way)) == @spot(spot).behind(@way(way)) by {
    cases self
    cases way
  }

  claim @way(against(way)) == against(@way(way))
}

proof fn View.keeps_pushes(self, crowd: [Pusher], image: [Pusher], spot: Spot, way: Direction) {
  require @shows(crowd, image)
  claim push_at(image, @spot(spot), @way(way)) == push_at(crowd, spot, way) by {
    cases self
    cases way
  }

  claim feels(image, @spot(spot), @way(way)) == feels(crowd, spot, way) by {
    cases self
    cases way
  }

  prove @shows_spot(crowd, image, spot)
}

proof fn View.keeps_pressure(self, crowd: [Pusher], image: [Pusher], spot: Spot, way: Direction) {
  require @shows(crowd, image)
  claim pressure(image, @spot(spot), @way(way)) == pressure(crowd, spot, way)
  decreases spot.room(against(way))

  @keeps_pushes(crowd, image, spot, way)
  @keeps_neighbors(spot, way)
  if feels(crowd, spot, way) { @keeps_pressure(crowd, image, spot.behind(way), way) }
}

proof fn View.keeps_net_pressure(
  self,
  crowd: [Pusher],
  image: [Pusher],
  spot: Spot,
  way: Direction,
) {
  require @shows(crowd, image)
  claim net_pressure(image, @spot(spot), @way(way)) == net_pressure(crowd, spot, way)

  @keeps_neighbors(spot, way)
  @keeps_pressure(crowd, image, spot.behind(way), way)
  @keeps_pressure(crowd, image, spot.next(way), against(way))
}

proof fn View.keeps_giving_way(self, crowd: [Pusher], image: [Pusher], spot: Spot, way: Direction) {
  require @shows(crowd, image)
  claim gives_way(image, @spot(spot), @way(way)) == gives_way(crowd, spot, way)

  prove @shows_spot(crowd, image, spot)

  @keeps_pushes(crowd, image, spot, way)
  @keeps_net_pressure(crowd, image, spot, way)
  @keeps_net_pressure(crowd, image, spot, right_of(way))
  prove net_pressure(image, @spot(spot), @way(right_of(way)))
      == net_pressure(image, @spot(spot), right_of(@way(way))) by {
    cases self
    cases way
  }
}

proof fn View.keeps_surplus(self, crowd: [Pusher], image: [Pusher], spot: Spot, way: Direction) {
  require @shows(crowd, image)
  claim surplus(image, @spot(spot), @way(way)) == surplus(crowd, spot, way)
  decreases spot.room(against(way))

  @keeps_pushes(crowd, image, spot, way)
  @keeps_giving_way(crowd, image, spot, way)
  @keeps_neighbors(spot, way)
  if gives_way(crowd, spot, way) { @keeps_surplus(crowd, image, spot.behind(way), way) }
}

proof fn View.keeps_chains(self, crowd: [Pusher], image: [Pusher], spot: Spot, way: Direction) {
  require @shows(crowd, image)
  claim sets_off(image, @spot(spot), @way(way)) == sets_off(crowd, spot, way)
  claim bid(image, @spot(spot), @way(way)) == bid(crowd, spot, way)
  decreases spot.room(way)

  @keeps_surplus(crowd, image, spot, way)
  @keeps_giving_way(crowd, image, spot.next(way), way)
  @keeps_neighbors(spot, way)
  if surplus(crowd, spot, way) > 0 { @keeps_chains(crowd, image, spot.next(way), way) }
}

proof fn View.keeps_standoff(
  self,
  crowd: [Pusher],
  image: [Pusher],
  spot: Spot,
  way: Direction,
  other: Direction,
) {
  require @shows(crowd, image)
  claim beats(image, @spot(spot), @way(way), @way(other)) == beats(crowd, spot, way, other)

  @keeps_neighbors(spot, way)
  @keeps_neighbors(spot.next(way), other)
  @keeps_chains(crowd, image, spot, way)
  @keeps_chains(crowd, image, spot.next(way).behind(other), other)
  prove (@way(way) == @way(other)) == (way == other)
}

proof fn View.keeps_wins(self, crowd: [Pusher], image: [Pusher], spot: Spot, way: Direction) {
  require @shows(crowd, image)
  claim wins(image, @spot(spot), @way(way)) == wins(crowd, spot, way) by { cases self }

  @keeps_chains(crowd, image, spot, way)
  @keeps_standoff(crowd, image, spot, way, :north)
  @keeps_standoff(crowd, image, spot, way, :east)
  @keeps_standoff(crowd, image, spot, way, :south)
  @keeps_standoff(crowd, image, spot, way, :west)
}

proof fn View.keeps_winning_way(self, crowd: [Pusher], image: [Pusher], spot: Spot) {
  require @shows(crowd, image)
  claim winning_way(image, @spot(spot)) == @step(winning_way(crowd, spot)) by { cases self }

  @keeps_wins(crowd, image, spot, :north)
  @keeps_wins(crowd, image, spot, :east)
  @keeps_wins(crowd, image, spot, :south)
  @keeps_wins(crowd, image, spot, :west)
  if winning_way(crowd, spot) is some(way) { wins_one_way(image, @spot(spot), @way(way)) }
}

proof fn View.keeps_queues(self, crowd: [Pusher], image: [Pusher], spot: Spot, queue: Int) {
  require @shows(crowd, image)
  claim is_stopped_within(image, @spot(spot), queue) == is_stopped_within(crowd, spot, queue)
  decreases max(queue, 0)

  @keeps_winning_way(crowd, image, spot)
  if winning_way(crowd, spot) is some(way) and queue > 0 {
    @keeps_neighbors(spot, way)
    prove @shows_spot(crowd, image, spot.next(way))
    @keeps_queues(crowd, image, spot.next(way), queue - 1)
  }
}

// Neither the order of the robots nor a turn or a mirror of the platform changes anyone's step.
pub proof fn View.keeps_steps(self, crowd: [Pusher], image: [Pusher], spot: Spot) {
  require @shows(crowd, image)
  claim step(image, @spot(spot)) == @step(step(crowd, spot))

  @keeps_winning_way(crowd, image, spot)
  prove every queue: Queue {
    is_stopped_within(image, @spot(spot), queue.length)
      == is_stopped_within(crowd, spot, queue.length)
  } by {
    @keeps_queues(crowd, image, spot, queue.length)
  }

  prove is_stopped(image, @spot(spot)) == is_stopped(crowd, spot)
}

// The rest is about harm, and is worded without the terms of the rules.

proof fn stepper_has_won(crowd: [Pusher], spot: Spot, way: Direction) {
  require step(crowd, spot) == way
  claim wins(crowd, spot, way)
  claim if is_taken(crowd, spot.next(way)) { step(crowd, spot.next(way)) is not none }

  wins_one_way(crowd, spot, way)
  loser_is_stopped(crowd, spot.next(way))
  if is_taken(crowd, spot.next(way)) and is_stopped(crowd, spot.next(way)) {
    waiter_is_stopped(crowd, spot, way)
  }
}

// A robot that's in a chain, and whose next one moves, moves with it.
proof fn chain_moves_as_one(crowd: [Pusher], spot: Spot, way: Direction) {
  require step(crowd, spot) == way, surplus(crowd, spot.behind(way), way) > 0
  claim step(crowd, spot.behind(way)) == way

  back = spot.behind(way)
  stepper_has_won(crowd, spot, way)
  prove back.next(way) == spot
  prove sets_off(crowd, back, way) and bid(crowd, back, way) == 254
  prove every other: Direction { beats(crowd, back, way, other) } by {
    prove spot.behind(other).next(other) == spot
    sets_off_one_way(crowd, spot, way, other)
    if other != way and sets_off(crowd, spot.behind(other), other) {
      prove not gives_way(crowd, spot, other)
      prove bid(crowd, spot.behind(other), other) < 254
    }
  }

  prove beats(crowd, back, way, :north)
    and beats(crowd, back, way, :east)
    and beats(crowd, back, way, :south)
    and beats(crowd, back, way, :west)
  wins_one_way(crowd, back, way)
  prove every queue: Queue { not is_stopped_within(crowd, back, queue.length) } by {
    queue_stops(crowd, spot, Queue { length: queue.length - 1 })
  }
}

// The push less the resistance of the unbroken line of robots that step this way, up to this one.
pub spec fn moving_push(crowd: [Pusher], spot: Spot, way: Direction) -> Int {
  decreases spot.room(against(way))

  if not is_taken(crowd, spot) or step(crowd, spot) != way { return 0 }
  Effort { heading, power } = effort_at(crowd, spot)
  moving_push(crowd, spot.behind(way), way) + if heading == way { Int(power) } else { -Int(power) }
}

// A robot only moves if it, and those that move with it from behind, push more than they resist.
pub proof fn moving_takes_a_surplus(crowd: [Pusher], spot: Spot, way: Direction) {
  claim if step(crowd, spot) == way { moving_push(crowd, spot, way) > 0 }
  claim if step(crowd, spot) == way { moving_push(crowd, spot, way) == surplus(crowd, spot, way) }
  decreases spot.room(against(way))

  if step(crowd, spot) == way {
    back = spot.behind(way)
    stepper_has_won(crowd, spot, way)
    moving_takes_a_surplus(crowd, back, way)
    if surplus(crowd, back, way) > 0 { chain_moves_as_one(crowd, spot, way) }
    if step(crowd, back) == way { stepper_has_won(crowd, back, way) }
    prove moving_push(crowd, back, way) == surplus(crowd, back, way)
    prove surplus(crowd, spot, way) == push_at(crowd, spot, way) + surplus(crowd, back, way)
  }
}

// Two robots never pass through each other.
pub proof fn nobody_swaps(crowd: [Pusher], spot: Spot, way: Direction) {
  claim not (step(crowd, spot) == way and step(crowd, spot.next(way)) == against(way))

  if step(crowd, spot) == way and step(crowd, spot.next(way)) == against(way) {
    stepper_has_won(crowd, spot, way)
    stepper_has_won(crowd, spot.next(way), against(way))
    gives_way_on_one_axis(crowd, spot.next(way), way, against(way))
    sets_off_one_way(crowd, spot.next(way), way, against(way))
  }
}

// Of two robots that meet head on with nobody behind them, neither gains ground unless it's
// stronger.
pub proof fn equal_forces_cancel(crowd: [Pusher], spot: Spot, way: Direction) {
  require effort_at(crowd, spot.next(way))
    == Effort { heading: against(way), power: effort_at(crowd, spot).power }
  require not is_taken(crowd, spot.behind(way))
  claim step(crowd, spot) != way

  if step(crowd, spot) == way {
    stepper_has_won(crowd, spot, way)
    prove gives_way(crowd, spot.next(way), way) and spot.next(way).behind(way) == spot
    prove surplus(crowd, spot.behind(way), way) == 0
    prove surplus(crowd, spot, way) <= effort_at(crowd, spot).power
    prove surplus(crowd, spot.next(way), way) == 0
  }
}
