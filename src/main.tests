// These tests run the real main on a simulated machine.
import server/scenarios { CommandResult, run_command, start_command }

// The chances of 0, 1 and 2 trucks in the shop are as 100 to 10 to 1.
const one_spare = """
  fleet 2
  promise 1 on road
  target 99.9%
  station road bays 1 time 10d
  station shop bays 1 time 24h
  route road -> shop 1
  route shop -> road 1

  """

const one_spare_report = """
  Promise: 1 on road, from a fleet of 2
  Chance of falling short: 0.9010%
  Availability: 99.0990%, which misses the target of 99.9%

  Station  Bays  Expected trucks  Bays busy
  road        1            1.892      99.1%
  shop        1            0.108       9.9%
  Total                    2.000

  Bottleneck: shop

  No listed option meets the target

  """

fn with_tool(scene: fn()) {
  scenarios.run(main, autostart: false, files: [("plan", one_spare)], scene)
}

fn expect_lines(plan: Str, lines: [Str]) {
  result = run_command("", input: plan)
  expect result.exit_code == 0 and result.stderr == ""
  for line in lines { expect result.stdout.lines().has(line) }
}

test "reports on a plan from a file or from standard input" with scenarios {
  with_tool(() => {
    expect run_command("plan") == CommandResult { stdout: one_spare_report }
    expect run_command(each("", "-"), input: one_spare)
      == CommandResult { stdout: one_spare_report }
  })
}

test "prices the options, cheapest first, and recommends one" with scenarios {
  options = """
    option cost 200000 trucks +2
    option cost 1250.5 shop +1
    option cost 90000 trucks +1 shop +2
    option cost 80000 trucks +1 road +1
    """

  expected = """
    Option                                Cost  Falls short  Availability  Target
    1 bay at shop                     1,250.50      0.4525%      99.5475%  missed
    1 spare truck + 1 bay at road    80,000.00      0.3216%      99.6784%  missed
    1 spare truck + 2 bays at shop   90,000.00      0.0151%      99.9849%  met
    2 spare trucks                  200,000.00      0.0091%      99.9909%  met

    Recommended: 1 spare truck + 2 bays at shop, for 90,000.00

    """

  with_tool(() => {
    report = run_command("", input: one_spare + options).stdout
    expect report.cut_text("Bottleneck: shop\n\n").1 == expected
    expect_lines(one_spare.replace("99.9%", "99%") + options, [
      "Recommended: nothing, since the fleet already meets the target",
    ])
  })
}

test "--exact adds the fractions" with scenarios {
  fractions = """
    Exact chance of falling short: 1/111
    Exact expected trucks at road: 70/37
    Exact expected trucks at shop: 4/37

    """

  with_tool(() => {
    expect run_command("--exact plan")
      == CommandResult { stdout: "{one_spare_report}\n{fractions}" }
    result = run_command("--exact", input: "{one_spare}option cost 1 trucks +1")
    expect result.stdout.ends_with("Exact chance of falling short with 1 spare truck: 1/1111\n")
  })
}

// Each further truck in the shop is a tenth as likely, or a twentieth if it has a second bay.
test "--exact gives each option its own fraction, in the plan's order" with scenarios {
  options = """
    option cost 3 trucks +2
    option cost 1 shop +1
    option cost 2 trucks +1
    option cost 2 trucks +1 shop +1
    """

  fractions = """
    Exact chance of falling short with 2 spare trucks: 1/11111
    Exact chance of falling short with 1 bay at shop: 1/221
    Exact chance of falling short with 1 spare truck: 1/1111
    Exact chance of falling short with 1 spare truck + 1 bay at shop: 1/4421

    """

  with_tool(() => {
    report = run_command("--exact", input: one_spare + options).stdout
    expect report.cut_text("Exact expected trucks at shop: 4/37\n").1 == fractions
  })
}

test "the verdict doesn't depend on rounding" with scenarios {
  with_tool(() => {
    expect_lines(one_spare.replace("99.9%", "110/111"), [
      "Availability: 99.0990%, which meets the target of 110/111",
    ])
    expect_lines(one_spare.replace("99.9%", "99.0990990990990990991%"), [
      "Availability: 99.0990%, which misses the target of 99.0990990990990990991%",
    ])
  })
}

test "an option that equals the target has met it, and one a hair below has missed it"
    with scenarios {
  plan = "{one_spare}option cost 1 trucks +1"
  with_tool(() => {
    expect_lines(plan.replace("99.9%", "1110/1111"), [
      "1 spare truck  1.00      0.0901%      99.9099%  met",
      "Recommended: 1 spare truck, for 1.00",
    ])
    expect_lines(plan.replace("99.9%", "99.9099909990999099909991%"), [
      "1 spare truck  1.00      0.0901%      99.9099%  missed",
      "No listed option meets the target",
    ])
  })
}

test "a fleet that's smaller than the promise always falls short" with scenarios {
  plan = one_spare.replace("promise 1", "promise 3").replace("road bays 1", "road bays unlimited")
  with_tool(() => expect_lines(plan, ["Chance of falling short: 100.0000%"]))
}

test "thirds of a truck are printed so that they add up, and bottlenecks may tie" with scenarios {
  plan = """
    fleet 1
    promise 1 on road
    target 0
    station road bays unlimited time 1h
    station shop bays 1 time 1h
    station wash bays 1 time 60min
    route road -> shop 1
    route shop -> wash 1
    route wash -> road 1
    """

  with_tool(() => expect_lines(plan, [
    "road     unlimited            0.334          -",
    "shop             1            0.333      33.3%",
    "wash             1            0.333      33.3%",
    "Total                         1.000",
    "Bottleneck: shop, wash (tied)",
  ]))
}

test "a road alone has no bottleneck" with scenarios {
  plan = "fleet 2\npromise 2 on road\ntarget 1\nstation road bays 2 time 1d\nroute road -> road 1"
  with_tool(() => expect_lines(plan, [
    "Availability: 100.0000%, which meets the target of 100%",
    "Bottleneck: none, since no station off the road has limited bays",
  ]))
}

fn error(exit_code: u8, message: Str) -> CommandResult {
  CommandResult { exit_code, stderr: "spare-trucks: {message}\n" }
}

test "a refused plan exits with 1, and one that can't be read with 2" with scenarios {
  with_tool(() => {
    expect run_command("", input: one_spare.replace("shop 1", "shop 99%"))
      == error(1, "the shares leaving road total 99%, not 100%")
    expect run_command("", input: "fleet") == error(1, "line 1: expected `fleet TRUCKS`")
    scenarios.write_file("binary", [0xff])
    expect run_command("binary") == error(1, "the plan isn't UTF-8 text")
    expect run_command("x") == error(2, "\"x\": no such file or folder")
    expect run_command("--exactly plan").exit_code == 2
    expect run_command("--help").stdout.contains("usage")
  })
}

test "a cost of 290.000 isn't taken for the cheapest, at 290" with scenarios {
  options = "option cost 205000 trucks +1\noption cost 290.000 trucks +2"
  with_tool(() => {
    expect run_command("", input: one_spare + options)
      == error(1, "line 9: `290.000` isn't a cost, such as 60000 or 1250.50")
  })
}

test "a comment doesn't swallow the options that follow it after a bare CR" with scenarios {
  options = "option cost 9 trucks +2\n# From the dealer\roption cost 5 trucks +1\r"
  with_tool(() => {
    expect run_command("", input: one_spare + options)
      == error(1, "line 9: a line has to end with LF or CR LF, and not with U+000D")
  })
}

test "a reader that goes away ends the tool with 141" with scenarios {
  with_tool(() => {
    process = start_command("plan")
    process.close_output()
    expect process.wait_for_exit(1m) == 141
  })
}

const depot = """
  fleet 24
  promise 20 on road
  station road bays 20 time 14d
  station inspection bays 1 time 4h
  station workshop bays 2 time 2.5d
  station wash bays 1 time 90min
  route road -> inspection 100%
  route inspection -> workshop 40%
  route inspection -> wash 60%
  route workshop -> inspection 10%
  route workshop -> wash 90%
  route wash -> road 100%

  """

const twins = """
  fleet 3
  promise 2 on road
  station road bays 2 time 4d
  station shop bays 1 time 1d
  station wash bays 1 time 1d
  route road -> shop 100%
  route shop -> wash 100%
  route wash -> road 100%

  """

const depot_stations = """
  Station     Bays  Expected trucks  Bays busy
  road          20           20.942      96.9%
  inspection     1            0.314      24.0%
  workshop       2            2.649      72.1%
  wash           1            0.095       8.7%
  Total                      24.000

  Bottleneck: workshop

  """

const twin_stations = """
  Station  Bays  Expected trucks  Bays busy
  road        2            1.917      79.2%
  shop        1            0.542      39.6%
  wash        1            0.541      39.6%
  Total                    3.000

  Bottleneck: shop, wash (tied)

  """

fn expect_report(arguments: Str, plan: Str, expected: Str) {
  expect run_command(arguments, input: plan) == CommandResult { stdout: expected }
}

test "shows what each further sum buys, and recommends the best mix" with scenarios {
  lines = """
    target 99%
    price trucks 85000 up to 6
    price inspection 60000 up to 2
    price workshop 120000 up to 3
    price wash 25000 up to 2
    """

  expected = """
    Promise: 20 on road, from a fleet of 24
    Chance of falling short: 24.2450%
    Availability: 75.7550%, which misses the target of 99%

    {depot_stations}
    Mix                                                             Cost  Falls short  Availability  Target
    1 spare truck                                              85,000.00     17.6544%      82.3456%  missed
    1 bay at workshop                                         120,000.00      8.5522%      91.4478%  missed
    1 bay at inspection + 1 bay at workshop                   180,000.00      7.6128%      92.3872%  missed
    1 spare truck + 1 bay at workshop                         205,000.00      4.3021%      95.6979%  missed
    1 spare truck + 1 bay at inspection + 1 bay at workshop   265,000.00      3.7753%      96.2247%  missed
    2 spare trucks + 1 bay at workshop                        290,000.00      2.1488%      97.8512%  missed
    2 spare trucks + 1 bay at inspection + 1 bay at workshop  350,000.00      1.8712%      98.1288%  missed
    3 spare trucks + 1 bay at workshop                        375,000.00      1.0696%      98.9304%  missed
    2 spare trucks + 2 bays at workshop                       410,000.00      0.8858%      99.1142%  met

    Recommended: 2 spare trucks + 2 bays at workshop, for 410,000.00

    """

  with_tool(() => expect_report("", depot + lines, expected))
}

test "shows the best mix even if a listed option is cheaper" with scenarios {
  lines = """
    target 95%
    option cost 425000 trucks +5
    option cost 400000 trucks +1 workshop +2
    price trucks 85000 up to 8
    price workshop 120000 up to 3 setup 400000.50
    """

  expected = """
    Promise: 20 on road, from a fleet of 24
    Chance of falling short: 24.2450%
    Availability: 75.7550%, which misses the target of 95%

    {depot_stations}
    Option                                    Cost  Falls short  Availability  Target
    1 spare truck + 2 bays at workshop  400,000.00      2.2692%      97.7308%  met
    5 spare trucks                      425,000.00      5.1792%      94.8208%  missed

    Mix                   Cost  Falls short  Availability  Target
    1 spare truck    85,000.00     17.6544%      82.3456%  missed
    2 spare trucks  170,000.00     12.9247%      87.0753%  missed
    3 spare trucks  255,000.00      9.5016%      90.4984%  missed
    4 spare trucks  340,000.00      7.0069%      92.9931%  missed
    5 spare trucks  425,000.00      5.1792%      94.8208%  missed
    6 spare trucks  510,000.00      3.8348%      96.1652%  met

    Recommended: 1 spare truck + 2 bays at workshop, for 400,000.00

    """

  with_tool(() => expect_report("", depot + lines, expected))
}

test "--exact has the mixes after the options" with scenarios {
  lines = """
    target 128/179
    option cost 300 trucks +1
    price wash 100.25 up to 2
    price shop 100.25 up to 2
    price trucks 250 up to 1
    """

  expected = """
    Promise: 2 on road, from a fleet of 3
    Chance of falling short: 33.3334%
    Availability: 66.6666%, which misses the target of 128/179

    {twin_stations}
    Option           Cost  Falls short  Availability  Target
    1 spare truck  300.00     19.2661%      80.7339%  met

    Mix              Cost  Falls short  Availability  Target
    1 bay at wash  100.25     28.4917%      71.5083%  met

    Recommended: 1 bay at wash, for 100.25

    Exact chance of falling short: 1/3
    Exact expected trucks at road: 23/12
    Exact expected trucks at shop: 13/24
    Exact expected trucks at wash: 13/24
    Exact chance of falling short with 1 spare truck: 21/109
    Exact chance of falling short with 1 bay at wash: 51/179

    """

  with_tool(() => expect_report("--exact", twins + lines, expected))
}

test "a listed option wins a tie with a mix" with scenarios {
  lines = """
    target 70%
    price wash 60 up to 2 setup 40
    option cost 100 shop +1
    """

  expected = """
    Promise: 2 on road, from a fleet of 3
    Chance of falling short: 33.3334%
    Availability: 66.6666%, which misses the target of 70%

    {twin_stations}
    Option           Cost  Falls short  Availability  Target
    1 bay at shop  100.00     28.4917%      71.5083%  met

    Mix              Cost  Falls short  Availability  Target
    1 bay at wash  100.00     28.4917%      71.5083%  met

    Recommended: 1 bay at shop, for 100.00

    """

  with_tool(() => expect_report("", twins + lines, expected))
}

test "shows the mix with the most availability if nothing meets the target" with scenarios {
  lines = """
    target 99.9%
    option cost 120000 workshop +1
    price trucks 85000 up to 4
    price wash 25000 up to 1
    """

  expected = """
    Promise: 20 on road, from a fleet of 24
    Chance of falling short: 24.2450%
    Availability: 75.7550%, which misses the target of 99.9%

    {depot_stations}
    Option                   Cost  Falls short  Availability  Target
    1 bay at workshop  120,000.00      8.5522%      91.4478%  missed

    Mix                                   Cost  Falls short  Availability  Target
    1 spare truck                    85,000.00     17.6544%      82.3456%  missed
    2 spare trucks                  170,000.00     12.9247%      87.0753%  missed
    3 spare trucks                  255,000.00      9.5016%      90.4984%  missed
    4 spare trucks                  340,000.00      7.0069%      92.9931%  missed
    4 spare trucks + 1 bay at wash  365,000.00      6.9818%      93.0182%  missed

    No listed option or priced mix meets the target

    """

  with_tool(() => expect_report("", depot + lines, expected))
}

test "a fleet that meets the target is shown no mixes" with scenarios {
  lines = """
    target 75%
    price trucks 0 up to 112
    price workshop 120000 up to 58
    price wash 25000 up to 2
    """

  expected = """
    Promise: 20 on road, from a fleet of 24
    Chance of falling short: 24.2450%
    Availability: 75.7550%, which meets the target of 75%

    {depot_stations}
    Recommended: nothing, since the fleet already meets the target

    """

  with_tool(() => expect_report("", depot + lines, expected))
}

test "a plan with too many mixes is refused" with scenarios {
  lines = """
    target 95%
    price trucks 85000 up to 136
    price workshop 120000 up to 72
    price wash 25000 up to 1
    """

  with_tool(() => {
    expect run_command("", input: depot + lines)
      == error(1, "the limits allow 20,001 mixes, which is more than 20,000")
  })
}

const one_truck = """
  fleet 1
  promise 1 on road
  target 90%
  station road bays 1 time 2d
  station shop bays 1 time 1d
  route road -> shop 100%
  route shop -> road 100%

  """

test "a second budget is refused, and so is one of 250.000" with scenarios {
  with_tool(() => {
    expect run_command("", input: "{one_truck}budget 100\nbudget 200\n")
      == error(1, "line 9: the budget was already given on line 8")
    expect run_command("", input: "{one_truck}budget 250.000\n")
      == error(1, "line 8: `250.000` isn't a cost, such as 60000 or 1250.50")
  })
}

const depot_options = """
  option cost 170000 trucks +2
  option cost 425000 trucks +5
  option cost 120000 workshop +1
  option cost 205000 trucks +1 workshop +1
  option cost 290000 trucks +2 workshop +1
  option cost 325000 trucks +1 workshop +2

  """

const depot_at_95 = """
  Promise: 20 on road, from a fleet of 24
  Chance of falling short: 24.2450%
  Availability: 75.7550%, which misses the target of 95%

  {depot_stations}
  """

test "leaves out the options over the budget, and keeps one that equals it" with scenarios {
  expected = """
    {depot_at_95}
    Budget: 290,000.00

    Option                                    Cost  Falls short  Availability  Target
    1 bay at workshop                   120,000.00      8.5522%      91.4478%  missed
    2 spare trucks                      170,000.00     12.9247%      87.0753%  missed
    1 spare truck + 1 bay at workshop   205,000.00      4.3021%      95.6979%  met
    2 spare trucks + 1 bay at workshop  290,000.00      2.1488%      97.8512%  met

    Recommended: 1 spare truck + 1 bay at workshop, for 205,000.00

    """

  with_tool(() => expect_report("", "{depot}target 95%\n{depot_options}budget 290000", expected))
}

test "a budget that pays for everything only adds its line" with scenarios {
  lines = """
    target 95%
    option cost 170000 trucks +2
    option cost 120000 workshop +1
    budget 1000000.5
    """

  expected = """
    {depot_at_95}
    Budget: 1,000,000.50

    Option                   Cost  Falls short  Availability  Target
    1 bay at workshop  120,000.00      8.5522%      91.4478%  missed
    2 spare trucks     170,000.00     12.9247%      87.0753%  missed

    No listed option meets the target

    """

  with_tool(() => expect_report("", depot + lines, expected))
}

test "doesn't say that no option meets the target if one over the budget does" with scenarios {
  expected = """
    {depot_at_95}
    Budget: 120,000.00

    Option                   Cost  Falls short  Availability  Target
    1 bay at workshop  120,000.00      8.5522%      91.4478%  missed

    No listed option within the budget meets the target

    """

  plan = "{depot}{depot_options}budget 120000\n"
  with_tool(() => {
    expect_report("", "{plan}target 95%", expected)
    expect_lines("{plan}target 99%", ["No listed option meets the target"])
  })
}

const depot_prices = """
  price trucks 85000 up to 10
  price workshop 120000 up to 3 setup 40000

  """

test "the table of mixes ends with the best that the budget pays for" with scenarios {
  plan = "budget 244999.99\n{depot}target 95%\n{depot_options}{depot_prices}"
  expected = """
    {depot_at_95}
    Budget: 244,999.99

    Option                                   Cost  Falls short  Availability  Target
    1 bay at workshop                  120,000.00      8.5522%      91.4478%  missed
    2 spare trucks                     170,000.00     12.9247%      87.0753%  missed
    1 spare truck + 1 bay at workshop  205,000.00      4.3021%      95.6979%  met

    Mix                      Cost  Falls short  Availability  Target
    1 spare truck       85,000.00     17.6544%      82.3456%  missed
    1 bay at workshop  160,000.00      8.5522%      91.4478%  missed

    Recommended: 1 spare truck + 1 bay at workshop, for 205,000.00

    """

  with_tool(() => expect_report("", plan, expected))
}

test "recommends a mix that costs exactly the budget" with scenarios {
  expected = """
    {depot_at_95}
    Budget: 245,000.00

    Mix                                      Cost  Falls short  Availability  Target
    1 spare truck                       85,000.00     17.6544%      82.3456%  missed
    1 bay at workshop                  160,000.00      8.5522%      91.4478%  missed
    1 spare truck + 1 bay at workshop  245,000.00      4.3021%      95.6979%  met

    Recommended: 1 spare truck + 1 bay at workshop, for 245,000.00

    """

  with_tool(() => expect_report("", "{depot}target 95%\n{depot_prices}budget 245000", expected))
}

test "--exact leaves out what's over the budget, and an empty table isn't printed" with scenarios {
  lines = """
    option cost 500 trucks +3
    option cost 150 trucks +2
    price trucks 100 up to 4 setup 60
    budget 159.99
    """

  expected = """
    Promise: 1 on road, from a fleet of 1
    Chance of falling short: 33.3334%
    Availability: 66.6666%, which misses the target of 90%

    Station  Bays  Expected trucks  Bays busy
    road        1            0.667      66.7%
    shop        1            0.333      33.3%
    Total                    1.000

    Bottleneck: shop

    Budget: 159.99

    Option            Cost  Falls short  Availability  Target
    2 spare trucks  150.00      6.6667%      93.3333%  met

    Recommended: 2 spare trucks, for 150.00

    Exact chance of falling short: 1/3
    Exact expected trucks at road: 2/3
    Exact expected trucks at shop: 1/3
    Exact chance of falling short with 2 spare trucks: 1/15

    """

  with_tool(() => expect_report("--exact", one_truck + lines, expected))
}

test "a budget of 0 is printed, even if the fleet needs nothing" with scenarios {
  plan = "{depot}target 75%\n{depot_options}{depot_prices}budget 0"
  expected = """
    Promise: 20 on road, from a fleet of 24
    Chance of falling short: 24.2450%
    Availability: 75.7550%, which meets the target of 75%

    {depot_stations}
    Budget: 0.00

    Recommended: nothing, since the fleet already meets the target

    """

  with_tool(() => expect_report("", plan, expected))
}

test "doesn't say that no mix meets the target if one over the budget does" with scenarios {
  expected = """
    {depot_at_95}
    Budget: 84,999.99

    No listed option or priced mix within the budget meets the target

    """

  plan = "{depot}{depot_prices}budget 84999.99\n"
  with_tool(() => {
    expect_report("", "{plan}target 95%", expected)
    expect_lines("{plan}target 100%", ["No listed option or priced mix meets the target"])
  })
}

test "refuses a stray plus in a count" with scenarios {
  (plan, line) = each(
    ("{one_truck}option cost 100 trucks ++5\n", 8),
    ("{one_truck.replace("shop bays 1", "shop bays +2")}", 5),
    ("{one_truck}price trucks 100 up to +3\n", 8),
  )

  with_tool(() => {
    result = run_command("", input: plan)
    expect result.exit_code == 1 and result.stdout == ""
    expect result.stderr
      == "spare-trucks: line {line}: a count is digits alone, so there's a `+` too many\n"
  })
}

test "a mix that's a hair under the target misses it" with scenarios {
  plan = one_truck.replace("90%", "0.9333333333333333333333333333333333333334")
  expected = """
    Promise: 1 on road, from a fleet of 1
    Chance of falling short: 33.3334%
    Availability: 66.6666%, which misses the target of 93.33333333333333333333333333333333333334%

    Station  Bays  Expected trucks  Bays busy
    road        1            0.667      66.7%
    shop        1            0.333      33.3%
    Total                    1.000

    Bottleneck: shop

    Mix               Cost  Falls short  Availability  Target
    1 spare truck   100.00     14.2858%      85.7142%  missed
    2 spare trucks  200.00      6.6667%      93.3333%  missed
    3 spare trucks  300.00      3.2259%      96.7741%  met

    Recommended: 3 spare trucks, for 300.00

    Exact chance of falling short: 1/3
    Exact expected trucks at road: 2/3
    Exact expected trucks at shop: 1/3
    Exact chance of falling short with 1 spare truck: 1/7
    Exact chance of falling short with 2 spare trucks: 1/15
    Exact chance of falling short with 3 spare trucks: 1/31

    """

  with_tool(() => expect_report("--exact", "{plan}price trucks 100 up to 010\n", expected))
}
