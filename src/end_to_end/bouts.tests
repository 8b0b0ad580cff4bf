// Setting up a bout, and its replay.
import server/scenarios { CommandResult, run_command }
import ../main { refusal, with_robots }

with scenarios

test "a bout starts from the places that are given" {
  with_robots(() => {
    expect run_command("bout ./ram.bin idle.bin --at 8,6,east --at 10,6,north --brief")
      == CommandResult { stdout: "B idle fell in tick 3\nA ram wins\n" }
  })
}

test "the order of the robots doesn't change a byte of the replay" {
  with_robots(() => {
    placed = run_command("bout sumo.asm fox.asm --at 2,3,east --at 9,9,west")
    expect placed.exit_code == 0
    expect run_command("bout fox.asm sumo.asm --at 9,9,west --at 2,3,east") == placed

    drawn = run_command("bout bull.asm rock.asm sumo.asm --seed 7")
    expect run_command("bout sumo.asm bull.asm rock.asm --seed 7") == drawn
    expect run_command("bout bull.asm rock.asm sumo.asm --seed 8") != drawn
  })
}

test "a bout that can't be set up is refused" {
  with_robots(() => {
    expect run_command("bout idle.bin idle.bin --at 1,1,east --at 1,1,west")
      == refusal(2, "two robots can't start on one square")
    expect run_command("bout idle.bin idle.bin --at 1,1,east")
      == refusal(2, "give --at once for each robot, or not at all")
    expect run_command("bout" + " idle.bin".repeat(122))
      == refusal(2, "the platform has room for 121 robots")
    expect run_command("bout idle.bin").exit_code == 2
    expect run_command("bout idle.bin idle.bin --at 0,1,east --at 1,1,west").exit_code == 2
  })
}
