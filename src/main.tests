// These tests run the real main on a simulated machine.
import server/scenarios { CommandResult, run_command, write_file }

fn with_robots(scene: fn()) {
  scenarios.run(main, autostart: false, () => {
    for (name, source) in sample_robots { write_file(name, source) }
    write_file("ram.bin", [u8(0xb0), 1, 0xc0, 0])
    write_file("log", "")
    scene()
  })
}

const sample_robots = embed "../robots/"

fn refusal(exit_code: u8, message: Str) -> CommandResult {
  CommandResult { exit_code, stderr: "arena: {message}\n" }
}

test "a bout starts from the places that are given" with scenarios {
  with_robots(() => {
    expect run_command("bout ./ram.bin log --at 8,6,east --at 10,6,north --brief")
      == CommandResult { stdout: "B log fell in tick 3\nA ram wins\n" }
  })
}

test "the order of the robots doesn't change a byte of the replay" with scenarios {
  with_robots(() => {
    placed = run_command("bout sumo.asm fox.asm --at 2,3,east --at 9,9,west")
    expect placed.exit_code == 0
    expect run_command("bout fox.asm sumo.asm --at 9,9,west --at 2,3,east") == placed

    drawn = run_command("bout bull.asm rock.asm sumo.asm --seed 7")
    expect run_command("bout sumo.asm bull.asm rock.asm --seed 7") == drawn
    expect run_command("bout bull.asm rock.asm sumo.asm --seed 8") != drawn
  })
}

test "assemble prints the bytes" with scenarios {
  with_robots(() => {
    write_file("hi.asm", "byte 104, 105")
    expect run_command("assemble hi.asm") == CommandResult { stdout: "hi" }
  })
}

test "a bad robot is refused" with scenarios {
  with_robots(() => {
    write_file("full", List.filled(256, u8(0)))
    write_file("large", List.filled(257, u8(0)))
    write_file("bad.asm", "wait\nfly")
    expect run_command("bout full log").exit_code == 0
    expect run_command("bout large log") == refusal(1, "large: a robot can have at most 256 bytes")
    expect run_command("bout bad.asm log") == refusal(1, "bad.asm:2: there's no such operation")
    expect run_command("bout x log") == refusal(2, "\"x\": no such file or folder")
  })
}

test "a bout that can't be set up is refused" with scenarios {
  with_robots(() => {
    expect run_command("bout log log --at 1,1,east --at 1,1,west")
      == refusal(2, "two robots can't start on one square")
    expect run_command("bout log log --at 1,1,east")
      == refusal(2, "give --at once for each robot, or not at all")
    expect run_command("bout" + " log".repeat(122))
      == refusal(2, "the platform has room for 121 robots")
    expect run_command("bout log").exit_code == 2
    expect run_command("bout log log --at 0,1,east --at 1,1,west").exit_code == 2
  })
}
