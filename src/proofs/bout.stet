// Says what a tick does, and proves that neither the seats nor a turn of the platform change it.
part of bout

spec fn is_on(robots: [Robot], spot: Spot) -> Bool {
  any i in 0..robots.size { spot_of(robots[i].square) == spot }
}

// How many steps this way are still on the platform.
spec fn edge_from(spot: Spot, way: Direction, tick: Tick) -> u8 {
  (first, last) = (6 - radius_after(tick), 6 + radius_after(tick))
  steps = match way {
    :north => spot.row - first
    :east => last - spot.column
    :south => last - spot.row
    :west => spot.column - first
  }

  u8(steps.clamp(0, 255))
}

spec fn readings_from(
  robot: Robot,
  tick: Tick,
  ahead: Bool,
  right: Bool,
  behind: Bool,
  left: Bool,
) -> Readings {
  (spot, way) = (spot_of(robot.square), robot.facing)
  [
    u8(Int(ahead) + 2 * Int(right) + 4 * Int(behind) + 8 * Int(left)),
    edge_from(spot, way, tick),
    edge_from(spot, rules.right_of(way), tick),
    edge_from(spot, rules.against(way), tick),
    edge_from(spot, rules.against(rules.right_of(way)), tick),
    robot.battery,
    u8(ticks_per_ring - tick % ticks_per_ring),
  ]
}

spec fn are_readings(
  readings: Readings,
  robot: Robot,
  is_occupied: [Bool; square_count],
  tick: Tick,
) -> Bool {
  require is_on_platform(robot.square, radius_after(tick))

  (square, way) = (robot.square, robot.facing)
  readings == readings_from(
    robot,
    tick,
    is_occupied[next(square, way)],
    is_occupied[next(square, rules.right_of(way))],
    is_occupied[next(square, rules.against(way))],
    is_occupied[next(square, rules.against(rules.right_of(way)))],
  )
}

// What a robot senses of the robots as they stood at the start of a tick.
spec fn sensed_by(robot: Robot, robots: [Robot], tick: Tick) -> Readings {
  opaque
  (spot, way) = (spot_of(robot.square), robot.facing)
  readings_from(
    robot,
    tick,
    is_on(robots, spot.next(way)),
    is_on(robots, spot.next(rules.right_of(way))),
    is_on(robots, spot.next(rules.against(way))),
    is_on(robots, spot.next(rules.against(rules.right_of(way)))),
  )
}

proof fn readings_are_sensed(
  robots: [Robot],
  is_occupied: [Bool; square_count],
  robot: Robot,
  tick: Tick,
  readings: Readings,
) {
  require is_on_platform(robot.square, radius_after(tick)),
    are_readings(readings, robot, is_occupied, tick)
  require every square: Square {
    is_occupied[square] == any k in 0..robots.size { robots[k].square == square }
  }

  claim readings == sensed_by(robot, robots, tick)
}

spec fn acted(robots: [Robot], tick: Tick, i: Int) -> Robot {
  require 0 <= i < robots.size

  robots[i].after_acting(sensed_by(robots[i], robots, tick))
}

spec fn bodies_of(robots: [Robot], tick: Tick) -> [Body] {
  opaque

  claim result.size == robots.size and every i in 0..robots.size {
    result[i] == Body { square: robots[i].square, effort: acted(robots, tick, i).effort() }
  }

  robots.map(robot => Body {
    square: robot.square,
    effort: robot.after_acting(sensed_by(robot, robots, tick)).effort(),
  })
}

spec fn destination(robots: [Robot], tick: Tick, spot: Spot) -> Spot {
  spot.after(rules.step(shove.crowd_of(bodies_of(robots, tick)), spot))
}

// Whether this is robot i after a tick, in which it acts on what it senses and takes its step.
spec fn becomes(robots: [Robot], tick: Tick, i: Int, robot: Robot) -> Bool {
  0 <= i < robots.size
    and robot.is_moved(acted(robots, tick, i))
    and spot_of(robot.square) == destination(robots, tick, spot_of(robots[i].square))
}

spec fn survives(robots: [Robot], tick: Tick, i: Int) -> Bool {
  require 0 <= i < robots.size, tick < last_tick

  (spot, radius) = (destination(robots, tick, spot_of(robots[i].square)), radius_after(tick + 1))
  6 - radius <= spot.column <= 6 + radius and 6 - radius <= spot.row <= 6 + radius
}

// Whether `after` has just those of the robots that are on the platform after a tick.
spec fn is_tick(robots: [Robot], tick: Tick, after: [Robot]) -> Bool {
  tick < last_tick
    and (every k in 0..after.size {
      any i in 0..robots.size {
        becomes(robots, tick, i, after[k]) and survives(robots, tick, i)
      }
    })
    and every i in 0..robots.size {
      if survives(robots, tick, i) {
        any k in 0..after.size { becomes(robots, tick, i, after[k]) }
      }
    }
}

// Another bout of the same robots. The one in seat i of the first has seat `seats[i]`.
pub spec data Rematch { view: View, seats: [Int] }

spec fn Rematch.pairs(self, robot: Robot, image: Robot) -> Bool {
  @seats.get(robot.seat) == image.seat and robot.is_shown_by(image, @view)
}

// Whether two lists have the same robots, in any order.
spec fn Rematch.matches(self, robots: [Robot], images: [Robot]) -> Bool {
  @view is :same | :turned
    and (every i in 0..robots.size {
      any j in 0..images.size { @pairs(robots[i], images[j]) }
    })
    and every j in 0..images.size {
      any i in 0..robots.size { @pairs(robots[i], images[j]) }
    }
}

proof fn Rematch.keeps_occupied(self, robots: [Robot], images: [Robot], spot: Spot) {
  require @matches(robots, images)
  claim is_on(images, @view.spot(spot)) == is_on(robots, spot)
}

proof fn Rematch.keeps_actions(self, robots: [Robot], images: [Robot], tick: Tick, i: Int, j: Int) {
  require @matches(robots, images),
    0 <= i < robots.size,
    0 <= j < images.size,
    @pairs(robots[i], images[j])
  claim acted(robots, tick, i).works_like(acted(images, tick, j), @view)
  claim acted(images, tick, j).effort() == @view.effort(acted(robots, tick, i).effort())

  spot = spot_of(robots[i].square)
  prove every way: Direction {
    is_on(images, @view.spot(spot).next(@view.way(way))) == is_on(robots, spot.next(way))
      and edge_from(@view.spot(spot), @view.way(way), tick) == edge_from(spot, way, tick)
  }

  way = robots[i].facing
  prove rules.right_of(@view.way(way)) == @view.way(rules.right_of(way))
    and rules.against(@view.way(way)) == @view.way(rules.against(way))
  prove rules.against(rules.right_of(@view.way(way)))
    == @view.way(rules.against(rules.right_of(way)))
  prove sensed_by(images[j], images, tick) == sensed_by(robots[i], robots, tick)
  robot.acts_alike(robots[i], images[j], @view, sensed_by(robots[i], robots, tick))
}

spec fn are_in_play(robots: [Robot]) -> Bool {
  are_apart(robots) and every i in 0..robots.size { shove.is_placed(robots[i].square) }
}

proof fn Rematch.keeps_crowd(self, robots: [Robot], images: [Robot], tick: Tick, spot: Spot) {
  require @matches(robots, images), are_in_play(robots), are_in_play(images)
  claim @view.shows_spot(
    shove.crowd_of(bodies_of(robots, tick)),
    shove.crowd_of(bodies_of(images, tick)),
    spot,
  )

  (crowd, image) =
    (shove.crowd_of(bodies_of(robots, tick)), shove.crowd_of(bodies_of(images, tick)))
  (i, j) = (rules.find(crowd, spot), rules.find(image, @view.spot(spot)))
  @keeps_occupied(robots, images, spot)
  prove every k in 0..robots.size { crowd[k].spot == spot_of(robots[k].square) }
  prove every k in 0..images.size { image[k].spot == spot_of(images[k].square) }
  if i >= 0 { @keeps_actions(robots, images, tick, i, j) }
}

proof fn Rematch.keeps_fates(self, robots: [Robot], images: [Robot], tick: Tick, i: Int, j: Int) {
  require @matches(robots, images), are_in_play(robots), are_in_play(images), tick < last_tick
  require 0 <= i < robots.size, 0 <= j < images.size, @pairs(robots[i], images[j])
  claim survives(robots, tick, i) == survives(images, tick, j)
  claim every a: Robot {
    every b: Robot {
      if becomes(robots, tick, i, a) and becomes(images, tick, j, b) { @pairs(a, b) }
    }
  }

  (crowd, image) =
    (shove.crowd_of(bodies_of(robots, tick)), shove.crowd_of(bodies_of(images, tick)))
  from = spot_of(robots[i].square)
  prove every spot: Spot { @view.shows_spot(crowd, image, spot) } by {
    @keeps_crowd(robots, images, tick, spot)
  }

  @view.keeps_steps(crowd, image, from)
  @keeps_actions(robots, images, tick, i, j)
}

proof fn Rematch.keeps_survivor(
  self,
  robots: [Robot],
  images: [Robot],
  tick: Tick,
  images_after: [Robot],
  i: Int,
  j: Int,
  survivor: Robot,
) {
  require @matches(robots, images),
    are_in_play(robots),
    are_in_play(images),
    is_tick(images, tick, images_after)
  require 0 <= j < images.size,
    becomes(robots, tick, i, survivor),
    survives(robots, tick, i),
    @pairs(robots[i], images[j])
  claim any k in 0..images_after.size { @pairs(survivor, images_after[k]) }

  @keeps_fates(robots, images, tick, i, j)
}

proof fn Rematch.adds_no_survivor(
  self,
  robots: [Robot],
  images: [Robot],
  tick: Tick,
  after: [Robot],
  i: Int,
  j: Int,
  survivor: Robot,
) {
  require @matches(robots, images),
    are_in_play(robots),
    are_in_play(images),
    is_tick(robots, tick, after)
  require 0 <= i < robots.size,
    becomes(images, tick, j, survivor),
    survives(images, tick, j),
    @pairs(robots[i], images[j])
  claim any k in 0..after.size { @pairs(after[k], survivor) }

  @keeps_fates(robots, images, tick, i, j)
}

// If two bouts differ only in their seats, or by a turn of the platform, they still do after a
// tick.
pub proof fn Rematch.goes_alike(
  self,
  first: Bout,
  second: Bout,
  after: [Robot],
  images_after: [Robot],
) {
  require first.tick == second.tick, @matches(first.standing, second.standing)
  require is_tick(first.standing, first.tick, after),
    is_tick(second.standing, second.tick, images_after)
  claim @matches(after, images_after)
  claim (first.standing.size <= 1) == (second.standing.size <= 1)

  (robots, images, tick) = (first.standing, second.standing, first.tick)
  prove every k in 0..after.size {
    any m in 0..images_after.size { @pairs(after[k], images_after[m]) }
  } by {
    if range_list(0, robots.size)
          .first_where(i => becomes(robots, tick, i, after[k]) and survives(robots, tick, i))
        is some(i) {
      if images.find_where(image => @pairs(robots[i], image)) is some(j) {
        @keeps_survivor(robots, images, tick, images_after, i, j, after[k])
      }
    }
  }

  prove every m in 0..images_after.size {
    any k in 0..after.size { @pairs(after[k], images_after[m]) }
  } by {
    if range_list(0, images.size)
          .first_where(j => becomes(images, tick, j, images_after[m]) and survives(images, tick, j))
        is some(j) {
      if robots.find_where(robot => @pairs(robot, images[j])) is some(i) {
        @adds_no_survivor(robots, images, tick, after, i, j, images_after[m])
      }
    }
  }
}
