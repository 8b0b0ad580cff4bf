import random
import ../bout { Bout }
import ../lineup
import ../processor { Program }
import ../samples
import ./crew { Player }
import ./lanes { has, lane_count, read_lane, span }

// Plays a heat in which each seat changes hands at a random lane, and compares it with plain bouts.
fn check_heat<n>(seed: u64, players: [Player]) {
  var rng = random.new(seed), crews = [List<Crew>(); n], codes = [[u32(0); lane_count]; n]
  first = rng.below(lane_count - 40)
  var bouts = List.filled(40, Bout.new())
  for seat in 0..n {
    cut = first + rng.below(bouts.size)
    for (start, end) in [(first, cut), (cut, first + bouts.size)] {
      player = players[rng.below(players.size)]
      crews[seat].push(Crew.new(player, span(start, end)))
      for lane in start..end {
        place = lineup.draw_places(seed, lane, n)[seat]
        bouts[lane - first].enter(player.program, place)
        codes[seat][lane] = robots.starting_code(place)
      }
    }
  }

  var board = Board.new()
  results = play(edit codes, edit crews, whole_bout, edit board)
  for i, edit bout in bouts {
    bout.play()
    var lasted = [last_tick + 1; n]
    for fall in bout.falls { lasted[fall.robot.seat] = fall.tick }
    expect read_lane(results.ticks, first + i) == bout.tick
    for seat in 0..n {
      for rival in 0..n {
        expect has(results.outlasts[seat][rival], first + i) == (lasted[seat] > lasted[rival])
      }
    }
  }
}

fn check_every_size(seed: u64, programs: [Program]) {
  players = programs.map(Player.new) + programs.map(program => Player { program, circuit: none })
  check_heat<2>(seed, players)
  check_heat<3>(seed, players)
  check_heat<4>(seed, players)
  check_heat<5>(seed, players)
}

test "the club's robots last as long as they do in plain bouts" (seed: u64) {
  check_every_size(seed, samples.club_programs())
}

test "so do any others" (seed: u64) {
  var rng = random.new(seed)
  check_every_size(seed, List.filled_by(6, _ => samples.any_program(edit rng)))
}
