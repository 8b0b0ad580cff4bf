// What follows from the rules of shoving.
part of rules

pub proof fn gives_way_on_one_axis(crowd: [Pusher], spot: Spot, way: Direction, other: Direction) {
  claim if is_vertical(way) == is_vertical(other) {
    gives_way(crowd, spot, way) == gives_way(crowd, spot, other)
  } else {
    not (gives_way(crowd, spot, way) and gives_way(crowd, spot, other))
  }
}

// A chain that sets off is stronger, at each link, than the push that comes the other way.
proof fn chain_overcomes(crowd: [Pusher], spot: Spot, way: Direction) {
  require sets_off(crowd, spot, way)
  claim surplus(crowd, spot, way) > surplus(crowd, spot.next(way), against(way))
  decreases spot.room(way)

  ahead = spot.next(way)
  if gives_way(crowd, ahead, way) { chain_overcomes(crowd, ahead, way) }
}

// No robot is ever in two chains.
pub proof fn sets_off_one_way(crowd: [Pusher], spot: Spot, way: Direction, other: Direction) {
  claim if sets_off(crowd, spot, way) and sets_off(crowd, spot, other) { way == other }

  if sets_off(crowd, spot, way) and sets_off(crowd, spot, other) and other == against(way) {
    // Each of the two chains would have to be stronger than the other.
    chain_overcomes(crowd, spot, way)
    chain_overcomes(crowd, spot, other)
  }
}

pub proof fn wins_one_way(crowd: [Pusher], spot: Spot, way: Direction) {
  claim wins(crowd, spot, way) == (winning_way(crowd, spot) == way)
  claim if sets_off(crowd, spot, way) and not wins(crowd, spot, way) {
    winning_way(crowd, spot) is none
  }

  sets_off_one_way(crowd, spot, way, :north)
  sets_off_one_way(crowd, spot, way, :east)
  sets_off_one_way(crowd, spot, way, :south)
}

proof fn queue_stops(crowd: [Pusher], spot: Spot, queue: Queue) {
  claim if is_stopped_within(crowd, spot, queue.length) { is_stopped(crowd, spot) }
}

pub proof fn loser_is_stopped(crowd: [Pusher], spot: Spot) {
  claim if winning_way(crowd, spot) is none { is_stopped(crowd, spot) }
}

pub proof fn waiter_is_stopped(crowd: [Pusher], spot: Spot, way: Direction) {
  require sets_off(crowd, spot, way),
    is_taken(crowd, spot.next(way)),
    is_stopped(crowd, spot.next(way))
  claim is_stopped(crowd, spot)

  wins_one_way(crowd, spot, way)
  loser_is_stopped(crowd, spot)
  prove every queue: Queue {
    if is_stopped_within(crowd, spot.next(way), queue.length) { is_stopped(crowd, spot) }
  } by {
    prove is_stopped_within(crowd, spot.next(way), max(queue.length, 0))
    queue_stops(crowd, spot, Queue { length: max(queue.length, 0) + 1 })
  }
}

// Whether robot i's step, if it takes one, is to a square that it won and that's left free.
pub spec fn has_room(crowd: [Pusher], steps: [Direction?], i: Int) -> Bool {
  0 <= i < crowd.size
    and steps.size == crowd.size
    and if steps[i] is some(way) {
      wins(crowd, crowd[i].spot, way)
        and if is_taken(crowd, crowd[i].spot.next(way)) {
          steps[find(crowd, crowd[i].spot.next(way))] is not none
        }
    }
}

// Whether every robot that moves has room, and every other is stopped.
pub spec fn are_settled(crowd: [Pusher], steps: [Direction?]) -> Bool {
  steps.size == crowd.size and every i in 0..crowd.size {
    if crowd[i].spot.is_in_play() {
      has_room(crowd, steps, i) and if steps[i] is none { is_stopped(crowd, crowd[i].spot) }
    }
  }
}

proof fn mover_is_free(crowd: [Pusher], steps: [Direction?], i: Int, queue: Int) {
  require are_settled(crowd, steps), 0 <= i < crowd.size, crowd[i].spot.is_in_play()
  claim if steps[i] is not none { not is_stopped_within(crowd, crowd[i].spot, queue) }
  decreases max(queue, 0)

  if steps[i] is some(way) {
    wins_one_way(crowd, crowd[i].spot, way)
    ahead = find(crowd, crowd[i].spot.next(way))
    if queue > 0 and ahead >= 0 { mover_is_free(crowd, steps, ahead, queue - 1) }
  }
}

// There's only one way to settle a crowd.
pub proof fn settled_steps_are_the_rules(crowd: [Pusher], steps: [Direction?], i: Int) {
  require are_settled(crowd, steps), 0 <= i < crowd.size, crowd[i].spot.is_in_play()
  claim steps[i] == step(crowd, crowd[i].spot)

  if steps[i] is some(way) {
    wins_one_way(crowd, crowd[i].spot, way)
    prove every queue: Queue { not is_stopped_within(crowd, crowd[i].spot, queue.length) } by {
      mover_is_free(crowd, steps, i, queue.length)
    }
  }
}
