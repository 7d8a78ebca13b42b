// These tests run the real main on a simulated machine.
import server/scenarios { CommandResult, run_command }
import ./samples { export }

fn refusal(message: Str) -> CommandResult {
  CommandResult { exit_code: 2, stderr: "renewal-compare: {message}\n" }
}

test "a file that can't be read is named" with scenarios {
  good = export("")
  files: List<(Str, [u8])> = [("good", good), ("cut", "<Policy>"), ("bare", "<Policy/>")]
  scenarios.run(main, autostart: false, files: files, () => {
    expect run_command("good good") == CommandResult {}
    expect run_command("good gone") == refusal("gone: no such file or folder")
    expect run_command("good bare") == refusal("bare, line 1: <Policy> needs the attribute insurer")
    expect run_command("good cut")
      == refusal("cut: can't be read as XML: no element found: line 1, column 8")
  })
}
