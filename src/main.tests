// Helpers for the tests in end_to_end/, which run the real main on a simulated machine. There's a
// file there for each subject.
import server/scenarios { CommandResult, run_command, write_file }

// Runs a test's commands on a machine that starts with no files.
pub fn in_scene(scene: fn()) { scenarios.run(main, autostart: false, scene) }

// The output of two runs that merging makes no difference to, up to any summary.
pub fn twice(design: Str, each_run: Str) -> Text {
  "{design}\n\n== With merging ==\n{each_run}\n== Without merging ==\n{each_run}"
}

// Checks all that `profile` prints for a program. `stop` is why both runs stopped, if they did.
pub fn check_profile(program: [u8], options: Str, stdout: Str, stop: Str? = none) {
  expected = if stop is some(why) {
    CommandResult {
      exit_code: 1,
      stdout,
      stderr: "combnet: with merging, {why}\ncombnet: without merging, {why}\n",
    }
  } else {
    CommandResult { stdout }
  }

  in_scene(() => {
    write_file("in", program)
    expect run_command("profile in {options}") == expected
    expect run_command("profile - {options}", input: program) == expected
  })
}
