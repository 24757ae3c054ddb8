// The table of listed options, and which of them is recommended.
import server/scenarios { run_command }
import /src/main { expect_lines, with_tool }
import ./plans { one_spare }

test "prices the options, cheapest first, and recommends one" with scenarios {
  options = """
    option cost 200000 trucks +2
    option cost 1250.5 shop +1
    option cost 90000 trucks +1 shop +2
    option cost 80000 trucks +1 road +1
    """

  expected = """
    Option                                Cost  Falls short  Availability  Target
    1 bay at shop                     1,250.50      0.4525%      99.5475%  missed
    1 spare truck + 1 bay at road    80,000.00      0.3216%      99.6784%  missed
    1 spare truck + 2 bays at shop   90,000.00      0.0151%      99.9849%  met
    2 spare trucks                  200,000.00      0.0091%      99.9909%  met

    Recommended: 1 spare truck + 2 bays at shop, for 90,000.00

    """

  with_tool(() => {
    report = run_command("", input: one_spare + options).stdout
    expect report.cut_text("Bottleneck: shop\n\n").1 == expected
    expect_lines(one_spare.replace("99.9%", "99%") + options, [
      "Recommended: nothing, since the fleet already meets the target",
    ])
  })
}

test "an option that equals the target has met it, and one a hair below has missed it"
    with scenarios {
  plan = "{one_spare}option cost 1 trucks +1"
  with_tool(() => {
    expect_lines(plan.replace("99.9%", "1110/1111"), [
      "1 spare truck  1.00      0.0901%      99.9099%  met",
      "Recommended: 1 spare truck, for 1.00",
    ])
    expect_lines(plan.replace("99.9%", "99.9099909990999099909991%"), [
      "1 spare truck  1.00      0.0901%      99.9099%  missed",
      "No listed option meets the target",
    ])
  })
}

// Each further truck in the shop is a tenth as likely, or a twentieth if it has a second bay.
test "--exact gives each option its own fraction, in the plan's order" with scenarios {
  options = """
    option cost 3 trucks +2
    option cost 1 shop +1
    option cost 2 trucks +1
    option cost 2 trucks +1 shop +1
    """

  fractions = """
    Exact chance of falling short with 2 spare trucks: 1/11111
    Exact chance of falling short with 1 bay at shop: 1/221
    Exact chance of falling short with 1 spare truck: 1/1111
    Exact chance of falling short with 1 spare truck + 1 bay at shop: 1/4421

    """

  with_tool(() => {
    report = run_command("--exact", input: one_spare + options).stdout
    expect report.cut_text("Exact expected trucks at shop: 4/37\n").1 == fractions
  })
}
