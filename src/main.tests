// Runs the real main on a simulated machine. This file tests the command line, and has the helpers
// for the tests in end_to_end/, which go through the report subject by subject.
import server/scenarios { CommandResult, run_command, start_command }
import ./end_to_end/plans { one_spare, one_spare_report }

pub fn with_tool(scene: fn()) {
  scenarios.run(main, autostart: false, files: [("plan", one_spare)], scene)
}

pub fn expect_report(arguments: Str, plan: Str, expected: Str) {
  expect run_command(arguments, input: plan) == CommandResult { stdout: expected }
}

pub fn expect_lines(plan: Str, lines: [Str]) {
  result = run_command("", input: plan)
  expect result.exit_code == 0 and result.stderr == ""
  for line in lines { expect result.stdout.lines().has(line) }
}

pub fn expect_refusal(plan: Str, message: Str) {
  expect run_command("", input: plan) == error(1, message)
}

fn error(exit_code: u8, message: Str) -> CommandResult {
  CommandResult { exit_code, stderr: "spare-trucks: {message}\n" }
}

test "reports on a plan from a file or from standard input" with scenarios {
  with_tool(() => {
    expect run_command("plan") == CommandResult { stdout: one_spare_report }
    expect run_command(each("", "-"), input: one_spare)
      == CommandResult { stdout: one_spare_report }
  })
}

test "a plan that isn't text exits with 1, and one that can't be read with 2" with scenarios {
  with_tool(() => {
    scenarios.write_file("binary", [0xff])
    expect run_command("binary") == error(1, "the plan isn't UTF-8 text")
    expect run_command("x") == error(2, "\"x\": no such file or folder")
    expect run_command("missing.plan") == error(2, "\"missing.plan\": no such file or folder")
  })
}

test "a wrong option exits with 2, and --help gives the usage" with scenarios {
  with_tool(() => {
    expect run_command("--exactly plan").exit_code == 2
    expect run_command("--help").stdout.contains("usage")
  })
}

test "a reader that goes away ends the tool with 141" with scenarios {
  with_tool(() => {
    process = start_command("plan")
    process.close_output()
    expect process.wait_for_exit(1m) == 141
  })
}
