// Runs the real main on a simulated machine, for the other tests.
import server/scenarios { CommandResult, run_command, write_file }
import ./fixtures { stage, trio }
import ./main

pub fn on_empty_machine(scene: fn()) { scenarios.run(main.main, autostart: false, scene) }

// The machine has this play in a file called "play".
pub fn with_play(play: Str, scene: fn()) {
  on_empty_machine(() => {
    write_file("play", play)
    scene()
  })
}

pub fn expect_printed(play: Str, options: Str, exit_code: u8, stdout: Str) {
  with_play(play, () => {
    expect run_command("play {options}") == CommandResult { exit_code, stdout }
  })
}

pub fn trio_play(performers: Str) -> Text { "{stage}\n{trio}\n{performers}" }

// These two can play all of the trio.
pub const pair = "performer Ann: Angel, Shepherd\nperformer Bob: Ox"

pub fn refused(exit_code: u8, message: Str) -> CommandResult {
  CommandResult { exit_code, stderr: "doubling: {message}\n" }
}
