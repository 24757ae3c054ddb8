// These tests run the real main on a simulated machine.
import server/scenarios { CommandResult, run_command, start_command }

// The chances of 0, 1 and 2 trucks in the shop are as 100 to 10 to 1.
const one_spare = """
  fleet 2
  promise 1 on road
  target 99.9%
  station road bays 1 time 10d
  station shop bays 1 time 24h
  route road -> shop 1
  route shop -> road 1

  """

const one_spare_report = """
  Promise: 1 on road, from a fleet of 2
  Chance of falling short: 0.9010%
  Availability: 99.0990%, which misses the target of 99.9%

  Station  Bays  Expected trucks  Bays busy
  road        1            1.892      99.1%
  shop        1            0.108       9.9%
  Total                    2.000

  Bottleneck: shop

  No listed option meets the target

  """

fn with_tool(scene: fn()) {
  scenarios.run(main, autostart: false, files: [("plan", one_spare)], scene)
}

fn expect_lines(plan: Str, lines: [Str]) {
  result = run_command("", input: plan)
  expect result.exit_code == 0 and result.stderr == ""
  for line in lines { expect result.stdout.lines().has(line) }
}

test "reports on a plan from a file or from standard input" with scenarios {
  with_tool(() => {
    expect run_command("plan") == CommandResult { stdout: one_spare_report }
    expect run_command(each("", "-"), input: one_spare)
      == CommandResult { stdout: one_spare_report }
  })
}

test "prices the options, cheapest first, and recommends one" with scenarios {
  options = """
    option cost 200000 trucks +2
    option cost 1250.5 shop +1
    option cost 90000 trucks +1 shop +2
    option cost 80000 trucks +1 road +1
    """

  expected = """
    Option                                Cost  Falls short  Availability  Target
    1 bay at shop                     1,250.50      0.4525%      99.5475%  missed
    1 spare truck + 1 bay at road    80,000.00      0.3216%      99.6784%  missed
    1 spare truck + 2 bays at shop   90,000.00      0.0151%      99.9849%  met
    2 spare trucks                  200,000.00      0.0091%      99.9909%  met

    Recommended: 1 spare truck + 2 bays at shop, for 90,000.00

    """

  with_tool(() => {
    report = run_command("", input: one_spare + options).stdout
    expect report.cut_text("Bottleneck: shop\n\n").1 == expected
    expect_lines(one_spare.replace("99.9%", "99%") + options, [
      "Recommended: nothing, since the fleet already meets the target",
    ])
  })
}

test "--exact adds the fractions" with scenarios {
  fractions = """
    Exact chance of falling short: 1/111
    Exact expected trucks at road: 70/37
    Exact expected trucks at shop: 4/37

    """

  with_tool(() => {
    expect run_command("--exact plan")
      == CommandResult { stdout: "{one_spare_report}\n{fractions}" }
    result = run_command("--exact", input: "{one_spare}option cost 1 trucks +1")
    expect result.stdout.ends_with("Exact chance of falling short with 1 spare truck: 1/1111\n")
  })
}

// Each further truck in the shop is a tenth as likely, or a twentieth if it has a second bay.
test "--exact gives each option its own fraction, in the plan's order" with scenarios {
  options = """
    option cost 3 trucks +2
    option cost 1 shop +1
    option cost 2 trucks +1
    option cost 2 trucks +1 shop +1
    """

  fractions = """
    Exact chance of falling short with 2 spare trucks: 1/11111
    Exact chance of falling short with 1 bay at shop: 1/221
    Exact chance of falling short with 1 spare truck: 1/1111
    Exact chance of falling short with 1 spare truck + 1 bay at shop: 1/4421

    """

  with_tool(() => {
    report = run_command("--exact", input: one_spare + options).stdout
    expect report.cut_text("Exact expected trucks at shop: 4/37\n").1 == fractions
  })
}

test "the verdict doesn't depend on rounding" with scenarios {
  with_tool(() => {
    expect_lines(one_spare.replace("99.9%", "110/111"), [
      "Availability: 99.0990%, which meets the target of 110/111",
    ])
    expect_lines(one_spare.replace("99.9%", "99.0990990990990990991%"), [
      "Availability: 99.0990%, which misses the target of 99.0990990990990990991%",
    ])
  })
}

test "an option that equals the target has met it, and one a hair below has missed it"
    with scenarios {
  plan = "{one_spare}option cost 1 trucks +1"
  with_tool(() => {
    expect_lines(plan.replace("99.9%", "1110/1111"), [
      "1 spare truck  1.00      0.0901%      99.9099%  met",
      "Recommended: 1 spare truck, for 1.00",
    ])
    expect_lines(plan.replace("99.9%", "99.9099909990999099909991%"), [
      "1 spare truck  1.00      0.0901%      99.9099%  missed",
      "No listed option meets the target",
    ])
  })
}

test "a fleet that's smaller than the promise always falls short" with scenarios {
  plan = one_spare.replace("promise 1", "promise 3").replace("road bays 1", "road bays unlimited")
  with_tool(() => expect_lines(plan, ["Chance of falling short: 100.0000%"]))
}

test "thirds of a truck are printed so that they add up, and bottlenecks may tie" with scenarios {
  plan = """
    fleet 1
    promise 1 on road
    target 0
    station road bays unlimited time 1h
    station shop bays 1 time 1h
    station wash bays 1 time 60min
    route road -> shop 1
    route shop -> wash 1
    route wash -> road 1
    """

  with_tool(() => expect_lines(plan, [
    "road     unlimited            0.334          -",
    "shop             1            0.333      33.3%",
    "wash             1            0.333      33.3%",
    "Total                         1.000",
    "Bottleneck: shop, wash (tied)",
  ]))
}

test "a road alone has no bottleneck" with scenarios {
  plan = "fleet 2\npromise 2 on road\ntarget 1\nstation road bays 2 time 1d\nroute road -> road 1"
  with_tool(() => expect_lines(plan, [
    "Availability: 100.0000%, which meets the target of 100%",
    "Bottleneck: none, since no station off the road has limited bays",
  ]))
}

fn error(exit_code: u8, message: Str) -> CommandResult {
  CommandResult { exit_code, stderr: "spare-trucks: {message}\n" }
}

test "a refused plan exits with 1, and one that can't be read with 2" with scenarios {
  with_tool(() => {
    expect run_command("", input: one_spare.replace("shop 1", "shop 99%"))
      == error(1, "the shares leaving road total 99%, not 100%")
    expect run_command("", input: "fleet") == error(1, "line 1: expected `fleet TRUCKS`")
    scenarios.write_file("binary", [0xff])
    expect run_command("binary") == error(1, "the plan isn't UTF-8 text")
    expect run_command("x") == error(2, "\"x\": no such file or folder")
    expect run_command("--exactly plan").exit_code == 2
    expect run_command("--help").stdout.contains("usage")
  })
}

test "a cost of 290.000 isn't taken for the cheapest, at 290" with scenarios {
  options = "option cost 205000 trucks +1\noption cost 290.000 trucks +2"
  with_tool(() => {
    expect run_command("", input: one_spare + options)
      == error(1, "line 9: `290.000` isn't a cost, such as 60000 or 1250.50")
  })
}

test "a comment doesn't swallow the options that follow it after a bare CR" with scenarios {
  options = "option cost 9 trucks +2\n# From the dealer\roption cost 5 trucks +1\r"
  with_tool(() => {
    expect run_command("", input: one_spare + options)
      == error(1, "line 9: a line has to end with LF or CR LF, and not with U+000D")
  })
}

test "a reader that goes away ends the tool with 141" with scenarios {
  with_tool(() => {
    process = start_command("plan")
    process.close_output()
    expect process.wait_for_exit(1m) == 141
  })
}
