// The terms and lemmas of the proof that a tick ends. Each group that's run takes at least one lane
// an instruction further, and no lane is ever added.
part of interpreter

spec fn size_of(set: Row) -> Int {
  opaque

  claim result >= 0

  range_list(0, lanes.lane_count).count(lane => 0 <= lane < lanes.lane_count and is_in(set, lane))
}

spec fn is_subset(part: Row, whole: Row) -> Bool {
  every lane: Lane {
    if is_in(part, lane) { is_in(whole, lane) }
  }
}

spec fn Party.is_part_of(self, before: Party) -> Bool {
  is_subset(@lanes, before.lanes)
    and (@is_split or (not before.is_split and @lanes == before.lanes))
}

// The most instructions that these lanes still have to run in this tick.
spec fn work_of(set: Row, progress: Int) -> Int {
  opaque

  claim result >= 0 and if progress >= finished { result == 0 }

  max(finished - progress, 0) * size_of(set)
}

spec fn load_of(groups: [Row]) -> Int {
  claim result >= 0

  groups.sum(set => size_of(set))
}

// The work, and the number, of the groups whose progress is less than `limit`.
spec fn work_before(members: [List<Row>; finished + 1], limit: Int) -> Int {
  opaque

  claim result >= 0

  if limit <= 0 or limit > finished { return 0 }
  work_before(members, limit - 1) + (finished + 1 - limit) * load_of(members[limit - 1])
}

spec fn groups_before(members: [List<Row>; finished + 1], limit: Int) -> Int {
  opaque

  claim result >= 0

  if limit <= 0 or limit > finished {
    0
  } else {
    groups_before(members, limit - 1) + members[limit - 1].size
  }
}

spec fn Agenda.work(self) -> Int { work_before(@members, finished) }
spec fn Agenda.groups(self) -> Int { groups_before(@members, finished) }

proof fn one_list_changes(
  before: [List<Row>; finished + 1],
  after: [List<Row>; finished + 1],
  progress: Int,
  more: Int,
  limit: Int,
) {
  require 0 <= progress <= finished,
    0 <= limit <= finished,
    load_of(after[progress]) <= load_of(before[progress]) + more
  require every other in 0..=finished { other == progress or after[other] == before[other] }
  claim work_before(after, limit)
    <= work_before(before, limit) + if progress < limit { (finished - progress) * more } else { 0 }
  claim groups_before(after, limit)
    == groups_before(before, limit)
      + if progress < limit { after[progress].size - before[progress].size } else { 0 }
  decreases limit

  if limit > 0 { one_list_changes(before, after, progress, more, limit - 1) }
}

proof fn union_is_no_larger(a: Row, b: Row, union: Row) {
  require every lane: Lane { is_in(union, lane) == (is_in(a, lane) or is_in(b, lane)) }
  claim size_of(union) <= size_of(a) + size_of(b)
}

proof fn parts_add_up(whole: Row, part: Row, rest: Row, progress: Int) {
  require is_subset(part, whole),
    every lane: Lane {
      is_in(rest, lane) == (is_in(whole, lane) and not is_in(part, lane))
    }

  claim size_of(part) + size_of(rest) == size_of(whole)
  claim work_of(part, progress) + work_of(rest, progress) == work_of(whole, progress)
}

proof fn any_lane_is_work(set: Row, lane: Lane, progress: Int) {
  require is_in(set, lane), 0 <= progress < finished
  claim size_of(set) > 0 and work_of(set, progress) > 0

  all = range_list(0, lanes.lane_count)
  prove all[lane] == lane
}

proof fn running_makes_progress(
  these: Row,
  ran: Row,
  left: Row,
  first_progress: Int,
  progress: Int,
) {
  require has_any(ran), is_subset(ran, these), 0 <= first_progress <= progress < finished
  require every lane: Lane {
    is_in(left, lane) == (is_in(these, lane) and not is_in(ran, lane))
  }

  claim work_of(ran, progress + 1) + work_of(left, progress) < work_of(these, first_progress)

  parts_add_up(these, ran, left, progress)
  any_lane_is_work(ran, lanes.one_of(ran), progress)
}
