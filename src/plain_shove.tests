// A slow version of the rules of shoving, written from their wording. It shares no code with the
// real one. It works forward along whole lines, and follows the graph a chain at a time.

pub type Point = (Int, Int)

// A robot that isn't driving has a heading of (0, 0).
pub data Robot { at: Point, heading: Point, power: Int }

data Chain { way: Point, members: List<Point>, surplus: Int }  // The members go from back to front.

const ways: List<Point> = [(1, 0), (-1, 0), (0, 1), (0, -1)]

fn plus(a: Point, b: Point) -> Point { (a.0 + b.0, a.1 + b.1) }
fn back(way: Point) -> Point { (-way.0, -way.1) }
fn Chain.target(self) -> Point { plus(@members[@members.size - 1], @way) }

// Carries a push along the unbroken line of these robots that ends at `front`. Wherever it's used
// up, the chain starts afresh.
fn carry(robots: Map<Point, Robot>, front: Point, way: Point) -> Chain {
  robot = robots.get(front) else return Chain { way, members: [], surplus: 0 }
  behind = carry(robots, plus(front, back(way)), way)
  surplus = behind.surplus + if robot.heading == way { robot.power } else { 0 - robot.power }
  if surplus <= 0 { return Chain { way, members: [], surplus: 0 } }
  Chain { way, members: behind.members + [front], surplus }
}

fn by_place(robots: [Robot]) -> Map<Point, Robot> { Map.of(robots, robot => (robot.at, robot)) }

fn chains(robots: [Robot]) -> List<Chain> {
  (rows, columns) = (not_across(robots, (1, 0)), not_across(robots, (0, 1)))
  var found = List<Chain>()
  for way in ways {
    (along, across) = if way.1 == 0 { (rows, columns) } else { (columns, rows) }
    movable = by_place(along.values().filter(robot => {
      robot.heading != (0, 0)
        or net_push(along, robot.at, way) > net_push(across, robot.at, (way.1, way.0))
    }))

    for at, _ in movable {
      chain = carry(movable, at, way)
      if chain.surplus > 0 and not movable.has(plus(at, way)) { found.push(chain) }
    }
  }

  found
}

fn not_across(robots: [Robot], way: Point) -> Map<Point, Robot> {
  by_place(robots.filter(robot => [(0, 0), way, back(way)].has(robot.heading)))
}

fn net_push(robots: Map<Point, Robot>, at: Point, way: Point) -> Int {
  forward = carry(robots, plus(at, back(way)), way)
  backward = carry(robots, plus(at, way), back(way))
  (forward.surplus - backward.surplus).abs()
}

// Follows the chains that this one waits for, to an empty square, an obstacle or a full circle.
fn has_room(robots: [Robot], all: [Chain], start: Chain) -> Bool {
  var chain = start
  for _ in all {
    target = chain.target()
    if all.count(rival => rival.target() == target and rival.surplus >= chain.surplus) > 1 {
      return false
    }

    if not robots.any(robot => robot.at == target) { return true }
    chain = all.first_where(ahead => ahead.members[0] == target) else return false
  }

  true
}

// Returns where each robot ends up.
pub fn settle(robots: [Robot]) -> List<Point> {
  all = chains(robots)
  moving = all.filter(chain => has_room(robots, all, chain))
  robots.map(robot => {
    plus(robot.at, moving.first_where(chain => chain.members.has(robot.at))?.way else (0, 0))
  })
}
