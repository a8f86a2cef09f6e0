// Only this file can name main. The tests of the whole command are in command_tests/, by topic.
import server/scenarios { CommandResult, run_command, start_command }
import ./command_tests/support/samples { demo, march }

// Runs the real main once, on a new simulated machine that has just these files.
pub fn run_main(files: [(Str, [u8])], arguments: Str) -> CommandResult {
  var outcome: CommandResult? = none
  scenarios.run(main, autostart: false, files: files, () => { outcome = run_command(arguments) })
  outcome else panic("the scene always runs")
}

test "a reader that goes away ends the tool with 141" with scenarios {
  scenarios.run(main, autostart: false, files: demo.named(), () => {
    process = start_command(march)
    process.close_output()
    expect process.wait_for_exit(1m) == 141
  })
}
