// Setting up a bout, and its replay.
import server/scenarios { CommandResult, run_command, write_file }
import ../main { refusal, with_robots }

with scenarios

test "a bout starts from the places that are given" {
  with_robots(() => {
    expect run_command("bout ./ram.bin idle.bin --at 8,6,east --at 10,6,north --brief")
      == CommandResult { stdout: "B idle fell in tick 3\nA ram wins\n" }
  })
}

test "the order of the robots doesn't change a byte of the replay" {
  with_robots(() => {
    placed = run_command("bout sumo.asm fox.asm --at 2,3,east --at 9,9,west")
    expect placed.exit_code == 0
    expect run_command("bout fox.asm sumo.asm --at 9,9,west --at 2,3,east") == placed

    drawn = run_command("bout bull.asm rock.asm sumo.asm --seed 7")
    expect run_command("bout sumo.asm bull.asm rock.asm --seed 7") == drawn
    expect run_command("bout bull.asm rock.asm sumo.asm --seed 8") != drawn
  })
}

test "a bout that can't be set up is refused" {
  with_robots(() => {
    expect run_command("bout idle.bin idle.bin --at 1,1,east --at 1,1,west")
      == refusal(2, "two robots can't start on one square")
    expect run_command("bout idle.bin idle.bin --at 1,1,east")
      == refusal(2, "give --at once for each robot, or not at all")
    expect run_command("bout" + " idle.bin".repeat(122))
      == refusal(2, "the platform has room for 121 robots")
    expect run_command("bout idle.bin").exit_code == 2
    expect run_command("bout idle.bin idle.bin --at 0,1,east --at 1,1,west").exit_code == 2
  })
}

test "a seed's places are dealt in the order of the robots' bytes" {
  with_robots(() => {
    stdout = """
      D rock fell in tick 26
      B sumo fell in tick 74
      A bull fell in tick 100
      C fox wins

      """
    command = "bout sumo.asm bull.asm rock.asm fox.asm --seed 12 --brief"
    expect run_command(command) == CommandResult { stdout }
  })
}

test "with more than 26 robots, each has two letters, in reading order" {
  with_robots(() => {
    stdout = """
      AA ram fell in tick 1
      AB ram fell in tick 1
      AC ram fell in tick 1
      AD ram fell in tick 1
      AE ram fell in tick 1
      AF ram fell in tick 1
      AG ram fell in tick 1
      AH ram fell in tick 1
      AI ram fell in tick 1
      AJ ram fell in tick 1
      AK ram fell in tick 1
      AQ ram fell in tick 1
      AR ram fell in tick 1
      AS ram fell in tick 1
      AT ram fell in tick 1
      AU ram fell in tick 1
      AV ram fell in tick 1
      AW ram fell in tick 1
      AX ram fell in tick 1
      AY ram fell in tick 1
      AZ ram fell in tick 1
      BA ram fell in tick 1
      AL ox fell in tick 2
      AM ox fell in tick 2
      AN ox fell in tick 2
      AO ox fell in tick 2
      AP ox fell in tick 2
      Nobody remains, so it's a draw

      """
    places = List.filled_by(11, i => "{1 + i},1,north")
      + List.filled_by(11, i => "{1 + i},11,south")
      + List.filled_by(5, i => "2,{4 + i},west")
    robots = "ram.asm ".repeat(22) + "ox.asm ".repeat(5)
    expect run_command("bout {robots}--at {places.join(" --at ")} --brief")
      == CommandResult { stdout }
  })
}

test "a replay shows a circle, a standoff and a chain, and then a draw" {
  with_robots(() => {
    write_file("wall.asm", "go: out wheels, brace\njump go\n")
    stdout = """
      Start
        A> Bv .  .  .  .  .  .  .  C> .    A ram at 1,1,east
        D^ E< .  .  .  .  .  .  .  .  F^   B ram at 2,1,south
        .  .  .  .  .  .  .  .  .  .  .    C ox at 10,1,east
        .  .  .  .  .  .  .  .  .  .  .    D ram at 1,2,north
        .  .  .  .  .  .  .  .  .  .  .    E ram at 2,2,west
        .  .  .  .  .  .  .  .  .  .  .    F ram at 11,2,north
        .  .  .  .  .  .  .  .  .  .  .    G ox at 9,11,east
        .  .  .  .  .  .  .  .  .  .  .    H wall at 10,11,north
        .  .  .  .  .  .  .  .  .  .  .    I idle at 11,11,north
        .  .  .  .  .  .  .  .  .  .  .
        .  .  .  .  .  .  .  .  G> H^ I^

      Tick 1
        D^ A> .  .  .  .  .  .  .  .  C>   A ram: forward 1 (battery 16), goes east
        E< Bv .  .  .  .  .  .  .  .  F^   B ram: forward 1 (battery 16), goes south
        .  .  .  .  .  .  .  .  .  .  .    C ox: forward 3 (battery 14), goes east
        .  .  .  .  .  .  .  .  .  .  .    D ram: forward 1 (battery 16), goes north
        .  .  .  .  .  .  .  .  .  .  .    E ram: forward 1 (battery 16), goes west
        .  .  .  .  .  .  .  .  .  .  .    F ram: forward 1 (battery 16), is stopped
        .  .  .  .  .  .  .  .  .  .  .    G ox: forward 3 (battery 14), goes east
        .  .  .  .  .  .  .  .  .  .  .    H wall: brace 1 (battery 16), is shoved east
        .  .  .  .  .  .  .  .  .  .  .    I idle: coast (battery 16), is shoved east, and falls
        .  .  .  .  .  .  .  .  .  .  .
        .  .  .  .  .  .  .  .  .  G> H^

      Tick 2
        .  .  A> .  .  .  .  .  .  .  F^   A ram: forward 1 (battery 16), goes east
        .  .  .  .  .  .  .  .  .  .  .    B ram: forward 1 (battery 16), goes south
        .  Bv .  .  .  .  .  .  .  .  .    C ox: forward 3 (battery 12), goes east, and falls
        .  .  .  .  .  .  .  .  .  .  .    D ram: forward 1 (battery 16), goes north, and falls
        .  .  .  .  .  .  .  .  .  .  .    E ram: forward 1 (battery 16), goes west, and falls
        .  .  .  .  .  .  .  .  .  .  .    F ram: forward 1 (battery 16), goes north
        .  .  .  .  .  .  .  .  .  .  .    G ox: forward 3 (battery 12), goes east
        .  .  .  .  .  .  .  .  .  .  .    H wall: brace 1 (battery 16), is shoved east, and falls
        .  .  .  .  .  .  .  .  .  .  .
        .  .  .  .  .  .  .  .  .  .  .
        .  .  .  .  .  .  .  .  .  .  G>

      Tick 3
        .  .  .  A> .  .  .  .  .  .  .    A ram: forward 1 (battery 16), goes east
        .  .  .  .  .  .  .  .  .  .  .    B ram: forward 1 (battery 16), goes south
        .  .  .  .  .  .  .  .  .  .  .    F ram: forward 1 (battery 16), goes north, and falls
        .  Bv .  .  .  .  .  .  .  .  .    G ox: forward 3 (battery 10), goes east, and falls
        .  .  .  .  .  .  .  .  .  .  .
        .  .  .  .  .  .  .  .  .  .  .
        .  .  .  .  .  .  .  .  .  .  .
        .  .  .  .  .  .  .  .  .  .  .
        .  .  .  .  .  .  .  .  .  .  .
        .  .  .  .  .  .  .  .  .  .  .
        .  .  .  .  .  .  .  .  .  .  .

      Tick 4
        .  .  .  .  A> .  .  .  .  .  .    A ram: forward 1 (battery 16), goes east
        .  .  .  .  .  .  .  .  .  .  .    B ram: forward 1 (battery 16), goes south
        .  .  .  .  .  .  .  .  .  .  .
        .  .  .  .  .  .  .  .  .  .  .
        .  Bv .  .  .  .  .  .  .  .  .
        .  .  .  .  .  .  .  .  .  .  .
        .  .  .  .  .  .  .  .  .  .  .
        .  .  .  .  .  .  .  .  .  .  .
        .  .  .  .  .  .  .  .  .  .  .
        .  .  .  .  .  .  .  .  .  .  .
        .  .  .  .  .  .  .  .  .  .  .

      Tick 5
        .  .  .  .  .  A> .  .  .  .  .    A ram: forward 1 (battery 16), goes east
        .  .  .  .  .  .  .  .  .  .  .    B ram: forward 1 (battery 16), goes south
        .  .  .  .  .  .  .  .  .  .  .
        .  .  .  .  .  .  .  .  .  .  .
        .  .  .  .  .  .  .  .  .  .  .
        .  Bv .  .  .  .  .  .  .  .  .
        .  .  .  .  .  .  .  .  .  .  .
        .  .  .  .  .  .  .  .  .  .  .
        .  .  .  .  .  .  .  .  .  .  .
        .  .  .  .  .  .  .  .  .  .  .
        .  .  .  .  .  .  .  .  .  .  .

      Tick 6
        .  .  .  .  .  .  A> .  .  .  .    A ram: forward 1 (battery 16), goes east
        .  .  .  .  .  .  .  .  .  .  .    B ram: forward 1 (battery 16), goes south
        .  .  .  .  .  .  .  .  .  .  .
        .  .  .  .  .  .  .  .  .  .  .
        .  .  .  .  .  .  .  .  .  .  .
        .  .  .  .  .  .  .  .  .  .  .
        .  Bv .  .  .  .  .  .  .  .  .
        .  .  .  .  .  .  .  .  .  .  .
        .  .  .  .  .  .  .  .  .  .  .
        .  .  .  .  .  .  .  .  .  .  .
        .  .  .  .  .  .  .  .  .  .  .

      Tick 7
        .  .  .  .  .  .  .  A> .  .  .    A ram: forward 1 (battery 16), goes east
        .  .  .  .  .  .  .  .  .  .  .    B ram: forward 1 (battery 16), goes south
        .  .  .  .  .  .  .  .  .  .  .
        .  .  .  .  .  .  .  .  .  .  .
        .  .  .  .  .  .  .  .  .  .  .
        .  .  .  .  .  .  .  .  .  .  .
        .  .  .  .  .  .  .  .  .  .  .
        .  Bv .  .  .  .  .  .  .  .  .
        .  .  .  .  .  .  .  .  .  .  .
        .  .  .  .  .  .  .  .  .  .  .
        .  .  .  .  .  .  .  .  .  .  .

      Tick 8
        .  .  .  .  .  .  .  .  A> .  .    A ram: forward 1 (battery 16), goes east
        .  .  .  .  .  .  .  .  .  .  .    B ram: forward 1 (battery 16), goes south
        .  .  .  .  .  .  .  .  .  .  .
        .  .  .  .  .  .  .  .  .  .  .
        .  .  .  .  .  .  .  .  .  .  .
        .  .  .  .  .  .  .  .  .  .  .
        .  .  .  .  .  .  .  .  .  .  .
        .  .  .  .  .  .  .  .  .  .  .
        .  Bv .  .  .  .  .  .  .  .  .
        .  .  .  .  .  .  .  .  .  .  .
        .  .  .  .  .  .  .  .  .  .  .

      Tick 9
        .  .  .  .  .  .  .  .  .  A> .    A ram: forward 1 (battery 16), goes east
        .  .  .  .  .  .  .  .  .  .  .    B ram: forward 1 (battery 16), goes south
        .  .  .  .  .  .  .  .  .  .  .
        .  .  .  .  .  .  .  .  .  .  .
        .  .  .  .  .  .  .  .  .  .  .
        .  .  .  .  .  .  .  .  .  .  .
        .  .  .  .  .  .  .  .  .  .  .
        .  .  .  .  .  .  .  .  .  .  .
        .  .  .  .  .  .  .  .  .  .  .
        .  Bv .  .  .  .  .  .  .  .  .
        .  .  .  .  .  .  .  .  .  .  .

      Tick 10
        .  .  .  .  .  .  .  .  .  .  A>   A ram: forward 1 (battery 16), goes east
        .  .  .  .  .  .  .  .  .  .  .    B ram: forward 1 (battery 16), goes south
        .  .  .  .  .  .  .  .  .  .  .
        .  .  .  .  .  .  .  .  .  .  .
        .  .  .  .  .  .  .  .  .  .  .
        .  .  .  .  .  .  .  .  .  .  .
        .  .  .  .  .  .  .  .  .  .  .
        .  .  .  .  .  .  .  .  .  .  .
        .  .  .  .  .  .  .  .  .  .  .
        .  .  .  .  .  .  .  .  .  .  .
        .  Bv .  .  .  .  .  .  .  .  .

      Tick 11
        .  .  .  .  .  .  .  .  .  .  .    A ram: forward 1 (battery 16), goes east, and falls
        .  .  .  .  .  .  .  .  .  .  .    B ram: forward 1 (battery 16), goes south, and falls
        .  .  .  .  .  .  .  .  .  .  .
        .  .  .  .  .  .  .  .  .  .  .
        .  .  .  .  .  .  .  .  .  .  .
        .  .  .  .  .  .  .  .  .  .  .
        .  .  .  .  .  .  .  .  .  .  .
        .  .  .  .  .  .  .  .  .  .  .
        .  .  .  .  .  .  .  .  .  .  .
        .  .  .  .  .  .  .  .  .  .  .
        .  .  .  .  .  .  .  .  .  .  .

      I idle fell in tick 1
      C ox fell in tick 2
      D ram fell in tick 2
      E ram fell in tick 2
      H wall fell in tick 2
      F ram fell in tick 3
      G ox fell in tick 3
      A ram fell in tick 11
      B ram fell in tick 11
      Nobody remains, so it's a draw

      """
    chain = "ox.asm wall.asm idle.bin --at 9,11,east --at 10,11,north --at 11,11,north"
    circle = "ram.asm ".repeat(4) + "--at 1,1,east --at 2,1,south --at 2,2,west --at 1,2,north"
    standoff = "ox.asm ram.asm --at 10,1,east --at 11,2,north"
    expect run_command("bout {chain} {circle} {standoff}") == CommandResult { stdout }
  })
}
