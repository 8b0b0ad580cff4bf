// The terms and lemmas of the proof that a scrum follows the rules of shoving.
//
// The code's claims speak of robots by their places in reading order, and of the edges between
// them. These lemmas turn that into what the rules say of spots.
part of scrum

// Whether the survey is of robots that are apart.
spec fn Scrum.is_sound<n>(self, lane: Lane) -> Bool {
  opaque
  n <= max_seats and @describes(@positions, lane) and start_apart(@positions, lane)
}

spec fn Scrum.spot<n>(self, lane: Lane, i: Int) -> Spot {
  opaque
  @spot_at(@positions, lane, i)
}

spec fn Scrum.stands<n>(self, lane: Lane, i: Int) -> Bool {
  @is_sound(lane) and 0 <= i < n and @spot(lane, i).is_standing()
}

spec fn Efforts.power_of<n>(self, lane: Lane, i: Int) -> shove.Power {
  (low, high) = (has_at(@power[0], i, lane), has_at(@power[1], i, lane))
  if high {
    if low { 3 } else { 2 }
  } else if low {
    1
  } else {
    0
  }
}

pub spec fn Efforts.effort<n>(self, lane: Lane, i: Int) -> Effort {
  Effort { heading: @heading.step(lane, i), power: @power_of(lane, i) }
}

spec fn Scrum.crowd<n>(self, efforts: Efforts<n>, lane: Lane) -> [Pusher] {
  opaque

  claim result.size == n and every i in 0..n {
    result[i].spot == @spot(lane, i) and result[i].effort == efforts.effort(lane, i)
  }

  range_list(0, n).map(i => Pusher { spot: @spot(lane, i), effort: efforts.effort(lane, i) })
}

spec fn is_onward_way(way: Direction) -> Bool { way is :south | :east }

spec fn way_along(is_vertical: Bool, is_onward: Bool) -> Direction {
  if is_vertical {
    if is_onward { :south } else { :north }
  } else if is_onward {
    :east
  } else {
    :west
  }
}

// Whether the edges say that robot j is the next this way from robot i.
spec fn Scrum.is_next<n>(self, lane: Lane, i: Int, j: Int, way: Direction) -> Bool {
  match way {
    :north => j < i and has_edge(@south, j, i, lane)
    :east => j == i + 1 and has_edge(@east, i, j, lane)
    :south => i < j and has_edge(@south, i, j, lane)
    :west => i == j + 1 and has_edge(@east, j, i, lane)
  }
}

proof fn spot_is_valid<n>(scrum: Scrum<n>, lane: Lane, i: Int) {
  require scrum.is_sound(lane), 0 <= i < n
  claim scrum.spot(lane, i).is_valid() and scrum.spot(lane, i).is_within(15) and n <= max_seats
}

proof fn pair_is_surveyed<n>(scrum: Scrum<n>, lane: Lane, i: Int, j: Int) {
  require scrum.is_sound(lane), 0 <= i < j < n
  claim scrum.relates(lane, i, j, scrum.spot(lane, i), scrum.spot(lane, j))
  claim scrum.spot(lane, i).order() <= scrum.spot(lane, j).order()
  claim if scrum.stands(lane, j) {
    scrum.spot(lane, j).order() - scrum.spot(lane, i).order() >= j - i
  }

  if scrum.stands(lane, j) { places_are_spread(scrum, scrum.positions, lane, i, j) }
}

proof fn is_found<n>(scrum: Scrum<n>, efforts: Efforts<n>, lane: Lane, i: Int) {
  require scrum.is_sound(lane), 0 <= i < n
  claim scrum.spot(lane, i).is_in_play() == scrum.stands(lane, i)
  claim if scrum.stands(lane, i) { find(scrum.crowd(efforts, lane), scrum.spot(lane, i)) == i }

  j = find(scrum.crowd(efforts, lane), scrum.spot(lane, i))
  if j >= 0 and j != i { pair_is_surveyed(scrum, lane, min(i, j), max(i, j)) }
}

proof fn edges_show_neighbors<n>(
  scrum: Scrum<n>,
  efforts: Efforts<n>,
  lane: Lane,
  i: Int,
  j: Int,
  way: Direction,
) {
  require scrum.stands(lane, i), 0 <= j < n
  claim scrum.is_next(lane, i, j, way)
    == (find(scrum.crowd(efforts, lane), scrum.spot(lane, i).next(way)) == j)
  claim if scrum.is_next(lane, i, j, way) {
    scrum.stands(lane, j) and scrum.spot(lane, j) == scrum.spot(lane, i).next(way)
  }

  spot_is_valid(scrum, lane, i)
  is_found(scrum, efforts, lane, j)
  if i != j { pair_is_surveyed(scrum, lane, min(i, j), max(i, j)) }
}

proof fn has_one_neighbor<n>(
  scrum: Scrum<n>,
  efforts: Efforts<n>,
  lane: Lane,
  i: Int,
  a: Int,
  b: Int,
  way: Direction,
) {
  require scrum.is_sound(lane), 0 <= i < n, 0 <= a < n, 0 <= b < n
  claim if scrum.is_next(lane, i, a, way) and scrum.is_next(lane, i, b, way) { a == b }

  if rules.is_vertical(way) and scrum.is_next(lane, i, a, way) {
    spot_is_valid(scrum, lane, a)
    pair_is_surveyed(scrum, lane, min(i, a), max(i, a))
    edges_show_neighbors(scrum, efforts, lane, i, a, way)
    edges_show_neighbors(scrum, efforts, lane, i, b, way)
  }
}

// Sweeps.

spec fn push_in(low: Row, high: Row, helps: Bool, lane: Lane) -> Int {
  power = bit_in(low, lane) + 2 * bit_in(high, lane)
  if helps { power } else { -power }
}

// How many robots a sweep passes before this one. It also gives the robot from that number.
spec fn Lines.rank<n>(self, robot: Int) -> Int {
  if @is_onward { robot } else { n - 1 - robot }
}

spec fn Lines.link<n>(self, lane: Lane, behind: Int, ahead: Int) -> Bool {
  opaque

  claim if result {
    0 <= behind < n and 0 <= ahead < n and 0 < @rank(ahead) - @rank(behind) <= @reach
  }

  0 < @rank(ahead) - @rank(behind) <= @reach
    and has_edge(@linked, min(behind, ahead), max(behind, ahead), lane)
}

// Whether no robot has two behind it.
spec fn Lines.are_single<n>(self, lane: Lane) -> Bool {
  every robot in 0..n {
    every a in 0..n {
      every b in 0..n {
        if @link(lane, a, robot) and @link(lane, b, robot) { a == b }
      }
    }
  }
}

spec fn Lines.are_bounded<n>(self, pushes: [Push; n], lane: Lane, count: Int) -> Bool {
  every robot in 0..n {
    if @rank(robot) < count {
      nibble_in(pushes[robot].surplus, lane) <= 3 * @rank(robot) + 3
    }
  }
}

// Whether this is the push from those that are less than `gap` behind a robot.
spec fn Lines.has_arrived<n>(
  self,
  pushes: [Push; n],
  lane: Lane,
  robot: Int,
  push: Int,
  gap: Int,
) -> Bool {
  push <= 3 * @rank(robot)
    and (every b in 0..n {
      if @link(lane, b, robot) and @rank(robot) - @rank(b) < gap {
        push == nibble_in(pushes[b].surplus, lane)
      }
    })
    and (push == 0 or any b in 0..n { @link(lane, b, robot) and @rank(robot) - @rank(b) < gap })
}

spec fn Lines.own_push<n>(self, efforts: Efforts<n>, lane: Lane, robot: Int) -> Int {
  helps = has_at(efforts.heading.is_taken, robot, lane)
    and has_at(efforts.heading.is_onward, robot, lane) == @is_onward
  if helps { Int(efforts.power_of(lane, robot)) } else { -Int(efforts.power_of(lane, robot)) }
}

spec fn Lines.is_swept<n>(
  self,
  efforts: Efforts<n>,
  pushes: [Push; n],
  lane: Lane,
  robot: Int,
) -> Bool {
  0 <= robot < n
    and @has_arrived(pushes, lane, robot, nibble_in(pushes[robot].arriving, lane), n)
    and nibble_in(pushes[robot].surplus, lane)
      == max(nibble_in(pushes[robot].arriving, lane) + @own_push(efforts, lane, robot), 0)
}

spec fn Lines.are_swept<n>(
  self,
  efforts: Efforts<n>,
  pushes: [Push; n],
  lane: Lane,
  count: Int,
) -> Bool {
  @are_bounded(pushes, lane, count) and every robot in 0..n {
    if @rank(robot) < count { @is_swept(efforts, pushes, lane, robot) }
  }
}

// Crossings.

spec fn Efforts.drives_across<n>(self, is_vertical: Bool, lane: Lane, i: Int) -> Bool {
  has_at(@heading.is_taken, i, lane) and has_at(@heading.is_vertical, i, lane) != is_vertical
}

spec fn Efforts.drive_across<n>(self, is_across: [Row; n], is_vertical: Bool, lane: Lane) -> Bool {
  every i in 0..n {
    is_in(is_across[i], lane) == @drives_across(is_vertical, lane, i)
  }
}

spec fn is_unless_across<n>(
  linked: Edges<n>,
  touch: Edges<n>,
  is_across: [Row; n],
  lane: Lane,
  i: Int,
  j: Int,
) -> Bool {
  has_edge(linked, i, j, lane)
    == (has_edge(touch, i, j, lane)
      and not has_at(is_across, i, lane)
      and not has_at(is_across, j, lane))
}

// Whether this is the push that reaches robot i from at most this many others.
spec fn Scrum.is_pressure<n>(
  self,
  efforts: Efforts<n>,
  way: Direction,
  lane: Lane,
  i: Int,
  push: Int,
  robots: Int,
) -> Bool {
  if @stands(lane, i) and not efforts.drives_across(rules.is_vertical(way), lane, i) {
    push == rules.pressure(@crowd(efforts, lane), @spot(lane, i).behind(way), way)
      and push <= 3 * robots
  }
}

spec fn Scrum.is_net_push<n>(
  self,
  efforts: Efforts<n>,
  is_vertical: Bool,
  lane: Lane,
  i: Int,
  push: Int,
) -> Bool {
  if @stands(lane, i) and not efforts.drives_across(is_vertical, lane, i) {
    push == rules.net_pressure(@crowd(efforts, lane), @spot(lane, i), way_along(is_vertical, true))
      and push <= 3 * max(i, n - 1 - i)
  }
}

proof fn effort_is_felt<n>(
  scrum: Scrum<n>,
  efforts: Efforts<n>,
  lines: Lines<n>,
  lane: Lane,
  i: Int,
  way: Direction,
) {
  require scrum.stands(lane, i), is_onward_way(way) == lines.is_onward
  claim rules.feels(scrum.crowd(efforts, lane), scrum.spot(lane, i), way)
    == not efforts.drives_across(rules.is_vertical(way), lane, i)
  claim if not efforts.drives_across(rules.is_vertical(way), lane, i) {
    rules.push_at(scrum.crowd(efforts, lane), scrum.spot(lane, i), way)
      == lines.own_push(efforts, lane, i)
  }

  is_found(scrum, efforts, lane, i)
}

// Whether the lines join just the robots that touch and feel a push this way.
spec fn Scrum.passes_pushes<n>(
  self,
  efforts: Efforts<n>,
  lines: Lines<n>,
  lane: Lane,
  way: Direction,
) -> Bool {
  is_onward_way(way) == lines.is_onward and every robot in 0..n {
    every b in 0..n {
      lines.link(lane, b, robot)
        == (@is_next(lane, robot, b, against(way))
          and not efforts.drives_across(rules.is_vertical(way), lane, robot)
          and not efforts.drives_across(rules.is_vertical(way), lane, b))
    }
  }
}

proof fn swept_is_pressure<n>(
  scrum: Scrum<n>,
  efforts: Efforts<n>,
  lines: Lines<n>,
  pushes: [Push; n],
  lane: Lane,
  i: Int,
  way: Direction,
) {
  require scrum.stands(lane, i), not efforts.drives_across(rules.is_vertical(way), lane, i)
  require scrum.passes_pushes(efforts, lines, lane, way), lines.are_swept(efforts, pushes, lane, n)
  claim nibble_in(pushes[i].arriving, lane)
    == rules.pressure(scrum.crowd(efforts, lane), scrum.spot(lane, i).behind(way), way)
  claim nibble_in(pushes[i].surplus, lane)
    == rules.pressure(scrum.crowd(efforts, lane), scrum.spot(lane, i), way)
  decreases lines.rank(i)

  (crowd, back) = (scrum.crowd(efforts, lane), scrum.spot(lane, i).behind(way))
  behind = find(crowd, back)
  prove lines.is_swept(efforts, pushes, lane, i)
  prove every b in 0..n {
    if lines.link(lane, b, i) { b == behind }
  } by {
    edges_show_neighbors(scrum, efforts, lane, i, b, against(way))
  }

  if behind >= 0 {
    edges_show_neighbors(scrum, efforts, lane, i, behind, against(way))
    if lines.link(lane, behind, i) {
      swept_is_pressure(scrum, efforts, lines, pushes, lane, behind, way)
    }
  }

  effort_is_felt(scrum, efforts, lines, lane, i, way)
}

proof fn sweep_gives_pressure<n>(
  scrum: Scrum<n>,
  efforts: Efforts<n>,
  lines: Lines<n>,
  is_vertical: Bool,
  is_across: [Row; n],
  pushes: [Push; n],
  lane: Lane,
  i: Int,
) {
  require 0 <= i < n,
    lines.reach == if is_vertical { n } else { 1 },
    efforts.drive_across(is_across, is_vertical, lane)
  require every a in 0..n {
    every b in a + 1..n {
      is_unless_across(
        lines.linked,
        if is_vertical { scrum.south } else { scrum.east },
        is_across,
        lane,
        a,
        b,
      )
    }
  }

  require if lines.are_single(lane) { lines.are_swept(efforts, pushes, lane, n) }
  claim scrum.is_pressure(
    efforts,
    way_along(is_vertical, lines.is_onward),
    lane,
    i,
    nibble_in(pushes[i].arriving, lane),
    lines.rank(i),
  )

  way = way_along(is_vertical, lines.is_onward)
  if scrum.stands(lane, i) and not efforts.drives_across(is_vertical, lane, i) {
    prove every robot in 0..n {
      every a in 0..n {
        every b in 0..n {
          if lines.link(lane, a, robot) and lines.link(lane, b, robot) { a == b }
        }
      }
    } by {
      has_one_neighbor(scrum, efforts, lane, robot, a, b, against(way))
    }

    swept_is_pressure(scrum, efforts, lines, pushes, lane, i, way)
  }
}

// Whether robot i has at most one axis, which is the one that the rules give it.
spec fn Scrum.gives_way_on<n>(
  self,
  efforts: Efforts<n>,
  axes: Axes<n>,
  lane: Lane,
  i: Int,
) -> Bool {
  (vertical, horizontal) = (has_at(axes.vertical, i, lane), has_at(axes.horizontal, i, lane))
  not (vertical and horizontal)
    and if @stands(lane, i) {
      vertical == rules.gives_way(@crowd(efforts, lane), @spot(lane, i), :south)
        and horizontal == rules.gives_way(@crowd(efforts, lane), @spot(lane, i), :east)
    }
}

proof fn greater_push_decides<n>(
  scrum: Scrum<n>,
  efforts: Efforts<n>,
  axes: Axes<n>,
  lane: Lane,
  i: Int,
  down: Nibble,
  across: Nibble,
) {
  require 0 <= i < n, 2 <= n <= max_seats
  require scrum.is_net_push(efforts, true, lane, i, nibble_in(down, lane)),
    scrum.is_net_push(efforts, false, lane, i, nibble_in(across, lane))
  require if is_in(efforts.heading.is_taken[i], lane) {
    is_in(axes.vertical[i], lane) == efforts.drives_across(false, lane, i)
      and is_in(axes.horizontal[i], lane) == efforts.drives_across(true, lane, i)
  } else {
    bits = push_bits(max(i, n - 1 - i))
    is_in(axes.vertical[i], lane) == (low_bits(down, lane, bits) > low_bits(across, lane, bits))
      and is_in(axes.horizontal[i], lane)
        == (low_bits(across, lane, bits) > low_bits(down, lane, bits))
  }

  claim scrum.gives_way_on(efforts, axes, lane, i)

  if scrum.stands(lane, i) { is_found(scrum, efforts, lane, i) }
}

// Chains.

spec fn Lines.has_leader<n>(self, lane: Lane, robot: Int, gap: Int) -> Bool {
  any a in 0..n { @link(lane, robot, a) and @rank(a) - @rank(robot) < gap }
}

spec fn Lines.leaders_go<n>(self, members: [Row; n], lane: Lane, robot: Int, gap: Int) -> Bool {
  every a in 0..n {
    if @link(lane, robot, a) and @rank(a) - @rank(robot) < gap { is_in(members[a], lane) }
  }
}

// Whether a robot's part in `chains` follows from the parts of the `members` ahead of it.
spec fn Lines.is_chained<n>(
  self,
  pushes: [Push; n],
  members: [Row; n],
  chains: Chains<n>,
  lane: Lane,
  robot: Int,
) -> Bool {
  if 0 <= robot < n and nibble_in(pushes[robot].surplus, lane) <= 3 * @rank(robot) + 3 {
    (surplus, is_member) =
      (nibble_in(pushes[robot].surplus, lane), is_in(chains.members[robot], lane))
    is_member == (surplus > 0 and @leaders_go(members, lane, robot, n))
      and nibble_in(chains.bids[robot], lane)
        == if not is_member { 0 } else if @has_leader(lane, robot, n) { 15 } else { surplus }
  }
}

spec fn Lines.are_chained<n>(
  self,
  pushes: [Push; n],
  chains: Chains<n>,
  lane: Lane,
  first: Int,
) -> Bool {
  every robot in 0..n {
    if @rank(robot) >= first { @is_chained(pushes, chains.members, chains, lane, robot) }
  }
}

spec fn Scrum.is_linked<n>(
  self,
  axes: Axes<n>,
  linked: Edges<n>,
  lane: Lane,
  i: Int,
  j: Int,
) -> Bool {
  has_edge(linked, i, j, lane)
    == ((has_edge(@south, i, j, lane)
        and has_at(axes.vertical, i, lane)
        and has_at(axes.vertical, j, lane))
      or (j == i + 1
        and has_edge(@east, i, j, lane)
        and has_at(axes.horizontal, i, lane)
        and has_at(axes.horizontal, j, lane)))
}

spec fn Scrum.joins_chains<n>(
  self,
  efforts: Efforts<n>,
  axes: Axes<n>,
  lines: Lines<n>,
  lane: Lane,
) -> Bool {
  lines.reach == n
    and (every i in 0..n { @gives_way_on(efforts, axes, lane, i) })
    and every a in 0..n {
      every b in a + 1..n { @is_linked(axes, lines.linked, lane, a, b) }
    }
}

spec fn Axes.has<n>(self, lane: Lane, i: Int, way: Direction) -> Bool {
  has_at(if rules.is_vertical(way) { @vertical } else { @horizontal }, i, lane)
}

// The way that robot i would go in these lines. One that has no axis is counted as horizontal.
spec fn Axes.way<n>(self, is_onward: Bool, lane: Lane, i: Int) -> Direction {
  way_along(has_at(@vertical, i, lane), is_onward)
}

proof fn link_is_along_axis<n>(
  scrum: Scrum<n>,
  efforts: Efforts<n>,
  axes: Axes<n>,
  lines: Lines<n>,
  lane: Lane,
  i: Int,
  j: Int,
  way: Direction,
) {
  require scrum.joins_chains(efforts, axes, lines, lane),
    0 <= i < n,
    0 <= j < n,
    way == axes.way(lines.is_onward, lane, i)
  claim lines.link(lane, j, i)
    == (scrum.is_next(lane, i, j, against(way))
      and axes.has(lane, i, way)
      and axes.has(lane, j, way))
  claim lines.link(lane, i, j)
    == (scrum.is_next(lane, i, j, way) and axes.has(lane, i, way) and axes.has(lane, j, way))
  claim if axes.has(lane, j, way) { axes.way(lines.is_onward, lane, j) == way }
}

proof fn axis_gives_way<n>(
  scrum: Scrum<n>,
  efforts: Efforts<n>,
  axes: Axes<n>,
  lane: Lane,
  i: Int,
  way: Direction,
) {
  require scrum.stands(lane, i), scrum.gives_way_on(efforts, axes, lane, i)
  claim axes.has(lane, i, way)
    == rules.gives_way(scrum.crowd(efforts, lane), scrum.spot(lane, i), way)

  rules.gives_way_on_one_axis(scrum.crowd(efforts, lane), scrum.spot(lane, i), way, :south)
}

proof fn swept_is_surplus<n>(
  scrum: Scrum<n>,
  efforts: Efforts<n>,
  axes: Axes<n>,
  lines: Lines<n>,
  pushes: [Push; n],
  lane: Lane,
  i: Int,
  way: Direction,
) {
  require scrum.stands(lane, i), way == axes.way(lines.is_onward, lane, i)
  require scrum.joins_chains(efforts, axes, lines, lane), lines.are_swept(efforts, pushes, lane, n)
  claim nibble_in(pushes[i].surplus, lane)
    == rules.surplus(scrum.crowd(efforts, lane), scrum.spot(lane, i), way)
  decreases lines.rank(i)

  (crowd, spot) = (scrum.crowd(efforts, lane), scrum.spot(lane, i))
  behind = find(crowd, spot.behind(way))
  prove lines.is_swept(efforts, pushes, lane, i)
  axis_gives_way(scrum, efforts, axes, lane, i, way)
  effort_is_felt(scrum, efforts, lines, lane, i, way)
  prove every b in 0..n {
    if lines.link(lane, b, i) { b == behind and axes.has(lane, i, way) }
  } by {
    edges_show_neighbors(scrum, efforts, lane, i, b, against(way))
  }

  if not axes.has(lane, i, way) {
    prove not rules.gives_way(crowd, spot, :south) and not rules.gives_way(crowd, spot, :east)
  } else {
    if behind >= 0 {
      link_is_along_axis(scrum, efforts, axes, lines, lane, i, behind, way)
      edges_show_neighbors(scrum, efforts, lane, i, behind, against(way))
      axis_gives_way(scrum, efforts, axes, lane, behind, way)
      if lines.link(lane, behind, i) {
        swept_is_surplus(scrum, efforts, axes, lines, pushes, lane, behind, way)
      }
    }

    prove nibble_in(pushes[i].arriving, lane) == rules.surplus(crowd, spot.behind(way), way)
  }
}

// What a robot bids in four bits, for going this way.
spec fn bid_for(crowd: [Pusher], spot: Spot, way: Direction) -> Int {
  if not rules.sets_off(crowd, spot, way) { return 0 }
  if rules.gives_way(crowd, spot.next(way), way) { 15 } else { rules.surplus(crowd, spot, way) }
}

proof fn chained_sets_off<n>(
  scrum: Scrum<n>,
  efforts: Efforts<n>,
  axes: Axes<n>,
  lines: Lines<n>,
  pushes: [Push; n],
  chains: Chains<n>,
  lane: Lane,
  i: Int,
  way: Direction,
) {
  require scrum.stands(lane, i),
    way == axes.way(lines.is_onward, lane, i),
    lines.are_chained(pushes, chains, lane, 0)
  require scrum.joins_chains(efforts, axes, lines, lane), lines.are_swept(efforts, pushes, lane, n)
  claim is_in(chains.members[i], lane)
    == rules.sets_off(scrum.crowd(efforts, lane), scrum.spot(lane, i), way)
  claim nibble_in(chains.bids[i], lane)
    == bid_for(scrum.crowd(efforts, lane), scrum.spot(lane, i), way)
  decreases n - lines.rank(i)

  (crowd, spot) = (scrum.crowd(efforts, lane), scrum.spot(lane, i))
  ahead = find(crowd, spot.next(way))
  swept_is_surplus(scrum, efforts, axes, lines, pushes, lane, i, way)
  prove nibble_in(pushes[i].surplus, lane) <= 3 * lines.rank(i) + 3
  prove lines.is_chained(pushes, chains.members, chains, lane, i)
  if rules.surplus(crowd, spot, way) > 0 {
    axis_gives_way(scrum, efforts, axes, lane, i, way)
    prove every a in 0..n {
      if lines.link(lane, i, a) { a == ahead }
    } by {
      edges_show_neighbors(scrum, efforts, lane, i, a, way)
    }

    if ahead >= 0 {
      link_is_along_axis(scrum, efforts, axes, lines, lane, i, ahead, way)
      edges_show_neighbors(scrum, efforts, lane, i, ahead, way)
      axis_gives_way(scrum, efforts, axes, lane, ahead, way)
      if lines.link(lane, i, ahead) {
        chained_sets_off(scrum, efforts, axes, lines, pushes, chains, lane, ahead, way)
      }
    }
  }
}

spec fn Scrum.is_in_chain<n>(
  self,
  efforts: Efforts<n>,
  chains: Chains<n>,
  is_onward: Bool,
  lane: Lane,
  i: Int,
) -> Bool {
  if @stands(lane, i) {
    (crowd, spot) = (@crowd(efforts, lane), @spot(lane, i))
    way = way_along(rules.gives_way(crowd, spot, :south), is_onward)
    is_in(chains.members[i], lane) == rules.sets_off(crowd, spot, way)
      and nibble_in(chains.bids[i], lane) == bid_for(crowd, spot, way)
  }
}

proof fn chains_set_off<n>(
  scrum: Scrum<n>,
  efforts: Efforts<n>,
  axes: Axes<n>,
  lines: Lines<n>,
  pushes: [Push; n],
  chains: Chains<n>,
  lane: Lane,
  i: Int,
) {
  require scrum.joins_chains(efforts, axes, lines, lane), lines.are_chained(pushes, chains, lane, 0)
  require if lines.are_single(lane) { lines.are_swept(efforts, pushes, lane, n) }
  claim scrum.is_in_chain(efforts, chains, lines.is_onward, lane, i)

  if scrum.stands(lane, i) {
    prove every robot in 0..n {
      every a in 0..n {
        every b in 0..n {
          if lines.link(lane, a, robot) and lines.link(lane, b, robot) { a == b }
        }
      }
    } by {
      has_one_neighbor(
        scrum,
        efforts,
        lane,
        robot,
        a,
        b,
        against(axes.way(lines.is_onward, lane, robot)),
      )
    }

    chained_sets_off(
      scrum,
      efforts,
      axes,
      lines,
      pushes,
      chains,
      lane,
      i,
      axes.way(lines.is_onward, lane, i),
    )
  }
}

spec fn Scrum.intends_as_ruled<n>(
  self,
  efforts: Efforts<n>,
  moves: Moves<n>,
  lane: Lane,
  i: Int,
  way: Direction,
) -> Bool {
  (crowd, spot) = (@crowd(efforts, lane), @spot(lane, i))
  0 <= i < n
    and moves.intends(lane, i, some(way)) == rules.sets_off(crowd, spot, way)
    and if rules.sets_off(crowd, spot, way) {
      nibble_in(moves.bids[i], lane) == bid_for(crowd, spot, way)
    }
}

// Whether robot i intends what the rules say, and bids as they say.
spec fn Scrum.is_intended<n>(
  self,
  efforts: Efforts<n>,
  moves: Moves<n>,
  lane: Lane,
  i: Int,
) -> Bool {
  if @stands(lane, i) {
    @intends_as_ruled(efforts, moves, lane, i, :north)
      and @intends_as_ruled(efforts, moves, lane, i, :east)
      and @intends_as_ruled(efforts, moves, lane, i, :south)
      and @intends_as_ruled(efforts, moves, lane, i, :west)
  }
}

proof fn chains_give_intent<n>(
  scrum: Scrum<n>,
  efforts: Efforts<n>,
  axes: Axes<n>,
  onward: Chains<n>,
  back: Chains<n>,
  moves: Moves<n>,
  lane: Lane,
  i: Int,
) {
  require 0 <= i < n, scrum.gives_way_on(efforts, axes, lane, i)
  require scrum.is_in_chain(efforts, onward, true, lane, i),
    scrum.is_in_chain(efforts, back, false, lane, i)
  require is_in(moves.north[i], lane)
    == (is_in(back.members[i], lane) and is_in(axes.vertical[i], lane))
  require is_in(moves.west[i], lane)
    == (is_in(back.members[i], lane) and not is_in(axes.vertical[i], lane))
  require is_in(moves.south[i], lane)
    == (is_in(onward.members[i], lane) and is_in(axes.vertical[i], lane))
  require is_in(moves.east[i], lane)
    == (is_in(onward.members[i], lane) and not is_in(axes.vertical[i], lane))
  require if nibble_in(onward.bids[i], lane) == 0 or nibble_in(back.bids[i], lane) == 0 {
    nibble_in(moves.bids[i], lane)
      == nibble_in(onward.bids[i], lane) + nibble_in(back.bids[i], lane)
  }

  claim scrum.is_intended(efforts, moves, lane, i)

  (crowd, spot) = (scrum.crowd(efforts, lane), scrum.spot(lane, i))
  rules.sets_off_one_way(crowd, spot, :north, :south)
  rules.sets_off_one_way(crowd, spot, :east, :west)
  rules.gives_way_on_one_axis(crowd, spot, :south, :north)
  rules.gives_way_on_one_axis(crowd, spot, :south, :west)
}

// Standoffs.

spec fn Scrum.loses_to<n>(self, moves: Moves<n>, lane: Lane, i: Int, j: Int) -> Bool {
  i != j
    and @would_meet(moves, lane, min(i, j), max(i, j))
    and moves.bid(lane, i) <= moves.bid(lane, j)
}

spec fn Scrum.loses<n>(self, moves: Moves<n>, lane: Lane, i: Int) -> Bool {
  opaque
  any j in 0..n { @loses_to(moves, lane, i, j) }
}

spec fn Scrum.only_losers_stop<n>(
  self,
  moves: Moves<n>,
  before: [Row; n],
  after: [Row; n],
  lane: Lane,
) -> Bool {
  every i in 0..n {
    if is_in(before[i], lane) and not is_in(after[i], lane) { @loses(moves, lane, i) }
  }
}

// Counts robot k if it's on the line that runs back from a spot.
spec fn on_line(crowd: [Pusher], k: Int, spot: Spot, way: Direction) -> Int {
  if not (0 <= k < crowd.size) { return 0 }
  other = crowd[k].spot
  is_on = match way {
    :north => other.column == spot.column and other.row >= spot.row
    :east => other.row == spot.row and other.column <= spot.column
    :south => other.column == spot.column and other.row <= spot.row
    :west => other.row == spot.row and other.column >= spot.column
  }

  if is_on { 1 } else { 0 }
}

spec fn line_size(crowd: [Pusher], spot: Spot, way: Direction) -> Int {
  on_line(crowd, 0, spot, way)
    + on_line(crowd, 1, spot, way)
    + on_line(crowd, 2, spot, way)
    + on_line(crowd, 3, spot, way)
    + on_line(crowd, 4, spot, way)
}

proof fn surplus_is_from_the_line(crowd: [Pusher], spot: Spot, way: Direction) {
  require crowd.size <= max_seats
  claim rules.surplus(crowd, spot, way) <= 3 * line_size(crowd, spot, way)
  decreases spot.room(against(way))

  if rules.gives_way(crowd, spot, way) { surplus_is_from_the_line(crowd, spot.behind(way), way) }
}

// Whether two robots set off for one square.
spec fn are_rivals_in(crowd: [Pusher], a: Spot, way: Direction, b: Spot, other: Direction) -> Bool {
  rules.sets_off(crowd, a, way)
    and rules.sets_off(crowd, b, other)
    and way != other
    and a.next(way) == b.next(other)
}

// A chain that has a rival is at least one robot short of them all.
proof fn rival_bid_fits(crowd: [Pusher], a: Spot, way: Direction, b: Spot, other: Direction) {
  require crowd.size <= max_seats, are_rivals_in(crowd, a, way, b, other)
  claim rules.surplus(crowd, a, way) <= 3 * (crowd.size - 1)
  claim if rules.gives_way(crowd, a.next(way), way) { crowd.size >= 3 }

  surplus_is_from_the_line(crowd, a, way)
}

proof fn bids_compare_as_ruled<n>(
  scrum: Scrum<n>,
  efforts: Efforts<n>,
  moves: Moves<n>,
  lane: Lane,
  i: Int,
  way: Direction,
  j: Int,
  other: Direction,
) {
  require 2 <= n <= max_seats,
    are_rivals_in(scrum.crowd(efforts, lane), scrum.spot(lane, i), way, scrum.spot(lane, j), other)
  require scrum.intends_as_ruled(efforts, moves, lane, i, way),
    scrum.intends_as_ruled(efforts, moves, lane, j, other)
  claim (moves.bid(lane, i) > moves.bid(lane, j))
    == rules.beats(scrum.crowd(efforts, lane), scrum.spot(lane, i), way, other)

  (crowd, a, b) = (scrum.crowd(efforts, lane), scrum.spot(lane, i), scrum.spot(lane, j))
  rival_bid_fits(crowd, a, way, b, other)
  rival_bid_fits(crowd, b, other, a, way)
}

// The way that robot i sets off, if it does.
spec fn Moves.way<n>(self, lane: Lane, i: Int) -> Direction {
  if has_at(@north, i, lane) { return :north }
  if has_at(@east, i, lane) { return :east }
  if has_at(@south, i, lane) { :south } else { :west }
}

proof fn intends_one_way<n>(
  scrum: Scrum<n>,
  efforts: Efforts<n>,
  moves: Moves<n>,
  lane: Lane,
  i: Int,
) {
  require scrum.stands(lane, i), scrum.is_intended(efforts, moves, lane, i)
  claim every way: Direction {
    moves.intends(lane, i, some(way)) == (moves.goes(lane, i) and way == moves.way(lane, i))
  }

  claim every way: Direction {
    rules.sets_off(scrum.crowd(efforts, lane), scrum.spot(lane, i), way)
      == (moves.goes(lane, i) and way == moves.way(lane, i))
  }

  claim scrum.intends_as_ruled(efforts, moves, lane, i, moves.way(lane, i))
  claim has_at(moves.north, i, lane) == (moves.goes(lane, i) and moves.way(lane, i) == :north)
  claim has_at(moves.east, i, lane) == (moves.goes(lane, i) and moves.way(lane, i) == :east)
  claim has_at(moves.south, i, lane) == (moves.goes(lane, i) and moves.way(lane, i) == :south)
  claim has_at(moves.west, i, lane) == (moves.goes(lane, i) and moves.way(lane, i) == :west)

  (crowd, spot, way) = (scrum.crowd(efforts, lane), scrum.spot(lane, i), moves.way(lane, i))
  rules.sets_off_one_way(crowd, spot, way, :east)
  rules.sets_off_one_way(crowd, spot, way, :south)
  rules.sets_off_one_way(crowd, spot, way, :west)
}

spec fn Scrum.are_intended<n>(self, efforts: Efforts<n>, moves: Moves<n>, lane: Lane) -> Bool {
  2 <= n <= max_seats and every i in 0..n { @is_intended(efforts, moves, lane, i) }
}

proof fn edges_show_rivals<n>(
  scrum: Scrum<n>,
  efforts: Efforts<n>,
  moves: Moves<n>,
  lane: Lane,
  i: Int,
  j: Int,
) {
  require scrum.are_intended(efforts, moves, lane),
    0 <= i < j < n,
    scrum.stands(lane, i) or scrum.stands(lane, j)
  claim scrum.would_meet(moves, lane, i, j)
    == (scrum.stands(lane, i)
      and scrum.stands(lane, j)
      and are_rivals_in(
        scrum.crowd(efforts, lane),
        scrum.spot(lane, i),
        moves.way(lane, i),
        scrum.spot(lane, j),
        moves.way(lane, j),
      ))

  spot_is_valid(scrum, lane, i)
  pair_is_surveyed(scrum, lane, i, j)
  if scrum.stands(lane, j) {
    intends_one_way(scrum, efforts, moves, lane, i)
    intends_one_way(scrum, efforts, moves, lane, j)
  }
}

proof fn loser_does_not_win<n>(
  scrum: Scrum<n>,
  efforts: Efforts<n>,
  moves: Moves<n>,
  lane: Lane,
  i: Int,
  j: Int,
) {
  require scrum.are_intended(efforts, moves, lane),
    scrum.stands(lane, i),
    0 <= j < n,
    scrum.loses_to(moves, lane, i, j)
  claim not rules.wins(scrum.crowd(efforts, lane), scrum.spot(lane, i), moves.way(lane, i))

  edges_show_rivals(scrum, efforts, moves, lane, min(i, j), max(i, j))
  bids_compare_as_ruled(scrum, efforts, moves, lane, i, moves.way(lane, i), j, moves.way(lane, j))
}

proof fn winner_beats<n>(
  scrum: Scrum<n>,
  efforts: Efforts<n>,
  moves: Moves<n>,
  is_taken: [Row; n],
  lane: Lane,
  i: Int,
  other: Direction,
) {
  require scrum.are_intended(efforts, moves, lane),
    scrum.stands(lane, i),
    moves.goes(lane, i),
    is_in(is_taken[i], lane)
  require every b in 0..n {
    every a in 0..b { scrum.only_winner_goes(moves, is_taken, lane, a, b) }
  }

  claim rules.beats(scrum.crowd(efforts, lane), scrum.spot(lane, i), moves.way(lane, i), other)

  (crowd, way) = (scrum.crowd(efforts, lane), moves.way(lane, i))
  rival = scrum.spot(lane, i).next(way).behind(other)
  if other != way and rules.sets_off(crowd, rival, other) {
    j = find(crowd, rival)
    prove scrum.spot(lane, j) == rival
      and j != i
      and rival.next(other) == scrum.spot(lane, i).next(way)
    is_found(scrum, efforts, lane, j)
    intends_one_way(scrum, efforts, moves, lane, i)
    intends_one_way(scrum, efforts, moves, lane, j)
    edges_show_rivals(scrum, efforts, moves, lane, min(i, j), max(i, j))
    prove scrum.only_winner_goes(moves, is_taken, lane, min(i, j), max(i, j))
    bids_compare_as_ruled(scrum, efforts, moves, lane, i, way, j, other)
  }
}

spec fn Scrum.must_stay<n>(self, efforts: Efforts<n>, lane: Lane, i: Int) -> Bool {
  opaque
  if @stands(lane, i) { rules.is_stopped(@crowd(efforts, lane), @spot(lane, i)) }
}

spec fn Scrum.only_stopped_stay<n>(
  self,
  efforts: Efforts<n>,
  is_taken: [Row; n],
  lane: Lane,
) -> Bool {
  every i in 0..n { is_in(is_taken[i], lane) or @must_stay(efforts, lane, i) }
}

spec fn Scrum.only_winners_go<n>(
  self,
  efforts: Efforts<n>,
  is_taken: [Row; n],
  lane: Lane,
) -> Bool {
  every i in 0..n {
    if @stands(lane, i) and is_in(is_taken[i], lane) {
      rules.winning_way(@crowd(efforts, lane), @spot(lane, i)) is not none
    }
  }
}

spec fn Scrum.queues_stop<n>(self, efforts: Efforts<n>, moves: Moves<n>, lane: Lane) -> Bool {
  every i in 0..n {
    every j in 0..n {
      if j != i and @would_enter(moves, lane, i, j) and @must_stay(efforts, lane, j) {
        @must_stay(efforts, lane, i)
      }
    }
  }
}

spec fn Scrum.still_only_stopped_stay<n>(
  self,
  efforts: Efforts<n>,
  moves: Moves<n>,
  before: [Row; n],
  after: [Row; n],
  lane: Lane,
) -> Bool {
  if @queues_stop(efforts, moves, lane) and @only_stopped_stay(efforts, before, lane) {
    @only_stopped_stay(efforts, after, lane)
  }
}

proof fn edges_show_queues<n>(
  scrum: Scrum<n>,
  efforts: Efforts<n>,
  moves: Moves<n>,
  lane: Lane,
  i: Int,
  j: Int,
) {
  require scrum.are_intended(efforts, moves, lane), scrum.stands(lane, i), 0 <= j < n, j != i
  claim scrum.would_enter(moves, lane, i, j)
    == (moves.goes(lane, i) and scrum.is_next(lane, i, j, moves.way(lane, i)))
  claim if scrum.would_enter(moves, lane, i, j) and scrum.must_stay(efforts, lane, j) {
    scrum.must_stay(efforts, lane, i)
  }

  intends_one_way(scrum, efforts, moves, lane, i)

  edges_show_neighbors(scrum, efforts, lane, i, j, moves.way(lane, i))
  if scrum.would_enter(moves, lane, i, j) and scrum.must_stay(efforts, lane, j) {
    rules.waiter_is_stopped(scrum.crowd(efforts, lane), scrum.spot(lane, i), moves.way(lane, i))
  }
}

proof fn bid_decides_standoff<n>(
  scrum: Scrum<n>,
  efforts: Efforts<n>,
  moves: Moves<n>,
  winners: [Row; n],
  lane: Lane,
  i: Int,
) {
  require scrum.are_intended(efforts, moves, lane), scrum.stands(lane, i)
  require if is_in(winners[i], lane) {
    moves.goes(lane, i)
  } else {
    not moves.goes(lane, i) or scrum.loses(moves, lane, i)
  }

  require every b in 0..n {
    every a in 0..b { scrum.only_winner_goes(moves, winners, lane, a, b) }
  }

  claim is_in(winners[i], lane)
    == (rules.winning_way(scrum.crowd(efforts, lane), scrum.spot(lane, i)) is not none)
  claim is_in(winners[i], lane) or scrum.must_stay(efforts, lane, i)

  (crowd, spot, way) = (scrum.crowd(efforts, lane), scrum.spot(lane, i), moves.way(lane, i))
  intends_one_way(scrum, efforts, moves, lane, i)
  rules.loser_is_stopped(crowd, spot)
  if is_in(winners[i], lane) {
    winner_beats(scrum, efforts, moves, winners, lane, i, :north)
    winner_beats(scrum, efforts, moves, winners, lane, i, :east)
    winner_beats(scrum, efforts, moves, winners, lane, i, :south)
    winner_beats(scrum, efforts, moves, winners, lane, i, :west)
  } else {
    prove every j in 0..n {
      if scrum.loses_to(moves, lane, i, j) { not rules.wins(crowd, spot, way) }
    } by {
      loser_does_not_win(scrum, efforts, moves, lane, i, j)
    }
  }
}

proof fn bids_decide_standoffs<n>(
  scrum: Scrum<n>,
  efforts: Efforts<n>,
  moves: Moves<n>,
  intended: [Row; n],
  winners: [Row; n],
  lane: Lane,
) {
  require scrum.are_intended(efforts, moves, lane),
    every i in 0..n { is_in(intended[i], lane) == moves.goes(lane, i) }
  require only_stops(winners, intended, lane),
    scrum.only_losers_stop(moves, intended, winners, lane)
  require every b in 0..n {
    every a in 0..b { scrum.only_winner_goes(moves, winners, lane, a, b) }
  }

  claim scrum.only_winners_go(efforts, winners, lane)
    and scrum.only_stopped_stay(efforts, winners, lane)
  claim scrum.queues_stop(efforts, moves, lane)

  prove every i in 0..n {
    if scrum.stands(lane, i) {
      is_in(winners[i], lane)
          == (rules.winning_way(scrum.crowd(efforts, lane), scrum.spot(lane, i)) is not none)
        and (is_in(winners[i], lane) or scrum.must_stay(efforts, lane, i))
    }
  } by {
    bid_decides_standoff(scrum, efforts, moves, winners, lane, i)
  }

  prove every i in 0..n {
    every j in 0..n {
      if j != i and scrum.would_enter(moves, lane, i, j) and scrum.must_stay(efforts, lane, j) {
        scrum.must_stay(efforts, lane, i)
      }
    }
  } by {
    if scrum.stands(lane, i) { edges_show_queues(scrum, efforts, moves, lane, i, j) }
  }
}

// Circles, and the whole.

spec fn Steps.list<n>(self, lane: Lane) -> [Direction?] {
  opaque

  claim result.size == n and every i in 0..n { result[i] == @step(lane, i) }

  range_list(0, n).map(i => @step(lane, i))
}

proof fn step_has_room<n>(
  scrum: Scrum<n>,
  efforts: Efforts<n>,
  moves: Moves<n>,
  steps: Steps<n>,
  lane: Lane,
  i: Int,
) {
  require scrum.are_intended(efforts, moves, lane),
    scrum.stands(lane, i),
    steps.follows(moves, lane, i)
  require scrum.only_winners_go(efforts, steps.is_taken, lane),
    scrum.nobody_is_blocked(moves, steps.is_taken, lane)
  claim rules.has_room(scrum.crowd(efforts, lane), steps.list(lane), i)

  (crowd, spot, way) = (scrum.crowd(efforts, lane), scrum.spot(lane, i), moves.way(lane, i))
  if is_in(steps.is_taken[i], lane) {
    intends_one_way(scrum, efforts, moves, lane, i)
    prove rules.winning_way(crowd, spot) is not none
    prove steps.step(lane, i) == way
    j = find(crowd, spot.next(way))
    if j >= 0 {
      edges_show_neighbors(scrum, efforts, lane, i, j, way)
      edges_show_queues(scrum, efforts, moves, lane, i, j)
    }
  }
}

proof fn steps_are_settled<n>(
  scrum: Scrum<n>,
  efforts: Efforts<n>,
  moves: Moves<n>,
  steps: Steps<n>,
  lane: Lane,
) {
  require scrum.is_sound(lane),
    scrum.are_intended(efforts, moves, lane),
    every i in 0..n { steps.follows(moves, lane, i) }
  require scrum.only_winners_go(efforts, steps.is_taken, lane),
    scrum.nobody_is_blocked(moves, steps.is_taken, lane)
  require scrum.only_stopped_stay(efforts, steps.is_taken, lane)
  claim rules.are_settled(scrum.crowd(efforts, lane), steps.list(lane))

  crowd = scrum.crowd(efforts, lane)
  prove every i in 0..n {
    if crowd[i].spot.is_in_play() {
      rules.has_room(crowd, steps.list(lane), i)
        and if steps.list(lane)[i] is none { rules.is_stopped(crowd, crowd[i].spot) }
    }
  } by {
    step_has_room(scrum, efforts, moves, steps, lane, i)
    prove is_in(steps.is_taken[i], lane) or scrum.must_stay(efforts, lane, i)
  }
}

// The robots of one lane, by seat.
pub spec fn crowd_in<n>(positions: [Position; n], efforts: Efforts<n>, lane: Lane) -> [Pusher] {
  opaque

  claim result.size == n and every i in 0..n {
    result[i].spot == positions[i].spot(lane) and result[i].effort == efforts.effort(lane, i)
  }

  range_list(0, n)
    .map(i => Pusher { spot: positions[i].spot(lane), effort: efforts.effort(lane, i) })
}

pub spec fn follow_the_rules<n>(
  positions: [Position; n],
  efforts: Efforts<n>,
  steps: Steps<n>,
  lane: Lane,
) -> Bool {
  every seat in 0..n {
    if positions[seat].spot(lane).is_standing() {
      steps.step(lane, seat)
        == rules.step(crowd_in(positions, efforts, lane), positions[seat].spot(lane))
    }
  }
}

proof fn sorting_keeps_spot<n>(
  scrum: Scrum<n>,
  by_seat: Efforts<n>,
  efforts: Efforts<n>,
  lane: Lane,
  spot: Spot,
) {
  require scrum.is_sound(lane),
    every i in 0..n {
      efforts.effort(lane, i) == by_seat.effort(lane, seat_at(scrum.swaps, n, lane, 9, i))
    }

  claim rules.View.same.shows_spot(
    scrum.crowd(efforts, lane),
    crowd_in(scrum.positions, by_seat, lane),
    spot,
  )

  (crowd, seated) = (scrum.crowd(efforts, lane), crowd_in(scrum.positions, by_seat, lane))
  (i, seat) = (find(crowd, spot), find(seated, spot))
  places_undo_seats(scrum.swaps, n, lane, 9)
  if i >= 0 {
    prove seated[seat_at(scrum.swaps, n, lane, 9, i)].spot == spot
  }

  if seat >= 0 {
    place = place_of(scrum.swaps, n, lane, 9, seat)
    is_found(scrum, efforts, lane, place)
  }
}

proof fn seats_follow_the_rules<n>(
  scrum: Scrum<n>,
  by_seat: Efforts<n>,
  efforts: Efforts<n>,
  steps: Steps<n>,
  seated: Steps<n>,
  lane: Lane,
) {
  require scrum.is_sound(lane), rules.are_settled(scrum.crowd(efforts, lane), steps.list(lane))
  require every i in 0..n {
    efforts.effort(lane, i) == by_seat.effort(lane, seat_at(scrum.swaps, n, lane, 9, i))
  }

  require every i in 0..n {
    seated.step(lane, seat_at(scrum.swaps, n, lane, 9, i)) == steps.step(lane, i)
  }

  claim follow_the_rules(scrum.positions, by_seat, seated, lane)

  (crowd, image) = (scrum.crowd(efforts, lane), crowd_in(scrum.positions, by_seat, lane))
  prove every spot: Spot { rules.View.same.shows_spot(crowd, image, spot) } by {
    sorting_keeps_spot(scrum, by_seat, efforts, lane, spot)
  }

  places_undo_seats(scrum.swaps, n, lane, 9)
  prove every seat in 0..n {
    if scrum.positions[seat].spot(lane).is_standing() {
      seated.step(lane, seat) == rules.step(image, scrum.positions[seat].spot(lane))
    }
  } by {
    place = place_of(scrum.swaps, n, lane, 9, seat)
    prove seat_at(scrum.swaps, n, lane, 9, place) == seat
    is_found(scrum, efforts, lane, place)
    rules.settled_steps_are_the_rules(crowd, steps.list(lane), place)
    rules.View.same.keeps_steps(crowd, image, scrum.spot(lane, place))
  }
}
