// The table of listed options, and which of them is recommended.
import server/scenarios { run_command }
import /src/main { expect_lines, expect_report, with_tool }
import ./plans { one_spare }

test "prices the options, cheapest first, and recommends one" with scenarios {
  options = """
    option cost 200000 trucks +2
    option cost 1250.5 shop +1
    option cost 90000 trucks +1 shop +2
    option cost 80000 trucks +1 road +1
    """

  expected = """
    Option                                Cost  Falls short  Availability  Target
    1 bay at shop                     1,250.50      0.4525%      99.5475%  missed
    1 spare truck + 1 bay at road    80,000.00      0.3216%      99.6784%  missed
    1 spare truck + 2 bays at shop   90,000.00      0.0151%      99.9849%  met
    2 spare trucks                  200,000.00      0.0091%      99.9909%  met

    Recommended: 1 spare truck + 2 bays at shop, for 90,000.00

    """

  with_tool(() => {
    report = run_command("", input: one_spare + options).stdout
    expect report.cut_text("Bottleneck: shop\n\n").1 == expected
    expect_lines(one_spare.replace("99.9%", "99%") + options, [
      "Recommended: nothing, since the fleet already meets the target",
    ])
  })
}

test "an option that equals the target has met it, and one a hair below has missed it"
    with scenarios {
  plan = "{one_spare}option cost 1 trucks +1"
  with_tool(() => {
    expect_lines(plan.replace("99.9%", "1110/1111"), [
      "1 spare truck  1.00      0.0901%      99.9099%  met",
      "Recommended: 1 spare truck, for 1.00",
    ])
    expect_lines(plan.replace("99.9%", "99.9099909990999099909991%"), [
      "1 spare truck  1.00      0.0901%      99.9099%  missed",
      "No listed option meets the target",
    ])
  })
}

// Each further truck in the shop is a tenth as likely, or a twentieth if it has a second bay.
test "--exact gives each option its own fraction, in the plan's order" with scenarios {
  options = """
    option cost 3 trucks +2
    option cost 1 shop +1
    option cost 2 trucks +1
    option cost 2 trucks +1 shop +1
    """

  fractions = """
    Exact chance of falling short with 2 spare trucks: 1/11111
    Exact chance of falling short with 1 bay at shop: 1/221
    Exact chance of falling short with 1 spare truck: 1/1111
    Exact chance of falling short with 1 spare truck + 1 bay at shop: 1/4421

    """

  with_tool(() => {
    report = run_command("--exact", input: one_spare + options).stdout
    expect report.cut_text("Exact expected trucks at shop: 4/37\n").1 == fractions
  })
}

test "options of equal cost keep their order, and the one with the most availability wins"
    with scenarios {
  plan = """
    fleet 2
    promise 1 on road
    target 95%
    station shop bays 1 time 36h
    station road bays 1 time 6d
    route road -> shop 1
    route shop -> shop 1/4
    route shop -> road 0.75
    option cost 900 trucks +3
    option cost 500 trucks +1
    option cost 500 trucks +1 shop +1
    option cost 20.5 road +1
    option cost 500 shop +1 trucks +1
    """

  expected = """
    Promise: 1 on road, from a fleet of 2
    Chance of falling short: 7.6924%
    Availability: 92.3076%, which misses the target of 95%

    Station  Bays  Expected trucks  Bays busy
    road        1            1.615      92.3%
    shop        1            0.385      30.8%
    Total                    2.000

    Bottleneck: shop

    Option                           Cost  Falls short  Availability  Target
    1 bay at road                   20.50     11.7648%      88.2352%  missed
    1 spare truck                  500.00      2.5000%      97.5000%  met
    1 spare truck + 1 bay at shop  500.00      0.6623%      99.3377%  met
    1 spare truck + 1 bay at shop  500.00      0.6623%      99.3377%  met
    3 spare trucks                 900.00      0.2748%      99.7252%  met

    Recommended: 1 spare truck + 1 bay at shop, for 500.00

    Exact chance of falling short: 1/13
    Exact expected trucks at road: 21/13
    Exact expected trucks at shop: 5/13
    Exact chance of falling short with 3 spare trucks: 1/364
    Exact chance of falling short with 1 spare truck: 1/40
    Exact chance of falling short with 1 spare truck + 1 bay at shop: 1/151
    Exact chance of falling short with 1 bay at road: 2/17
    Exact chance of falling short with 1 spare truck + 1 bay at shop: 1/151

    """

  with_tool(() => expect_report("--exact", plan, expected))
}
