// The fixtures of the tests in end_to_end/, which run the real main on a simulated machine.
import server/scenarios { CommandResult, write_file }
import ./samples { club_sources, sample_sources }

// The rammer drives straight ahead for ever. The idle robot only waits, but it isn't empty, so it
// brings no warning.
pub const ram_source = "go: out wheels, forward\njump go\n"
pub const ram_bytes = [u8(0xb0), 1, 0xc0, 0]
pub const idle_bytes = [u8(0), 0]

// The rammer at full power.
pub const ox_source = "out throttle, 3\ngo: out wheels, forward\njump go\n"

// Runs a scene in a folder that has those three robots, the samples and the club's robots.
pub fn with_robots(scene: fn()) {
  scenarios.run(main, autostart: false, () => {
    for (name, source) in sample_sources { write_file(name, source) }
    for (name, source) in club_sources { write_file(name, source) }
    write_file("ram.asm", ram_source)
    write_file("ram.bin", ram_bytes)
    write_file("idle.bin", idle_bytes)
    write_file("ox.asm", ox_source)
    scene()
  })
}

pub fn refusal(exit_code: u8, message: Str) -> CommandResult {
  CommandResult { exit_code, stderr: "arena: {message}\n" }
}

pub fn warning(file: Str) -> Text {
  "arena: {file}: this robot is empty, so it will only coast\n"
}
