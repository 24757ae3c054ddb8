// What a budget leaves out, and when the last line blames it.
import server/scenarios
import /src/main { expect_lines, expect_report, with_tool }
import ./plans { depot, depot_at_95, depot_options, depot_prices, depot_stations, one_truck }

test "a budget that pays for everything only adds its line" with scenarios {
  lines = """
    target 95%
    option cost 170000 trucks +2
    option cost 120000 workshop +1
    budget 1000000.5
    """

  expected = """
    {depot_at_95}
    Budget: 1,000,000.50

    Option                   Cost  Falls short  Availability  Target
    1 bay at workshop  120,000.00      8.5522%      91.4478%  missed
    2 spare trucks     170,000.00     12.9247%      87.0753%  missed

    No listed option meets the target

    """

  with_tool(() => expect_report("", depot + lines, expected))
}

test "a budget of 0 is printed, even if the fleet needs nothing" with scenarios {
  plan = "{depot}target 75%\n{depot_options}{depot_prices}budget 0"
  expected = """
    Promise: 20 on road, from a fleet of 24
    Chance of falling short: 24.2450%
    Availability: 75.7550%, which meets the target of 75%

    {depot_stations}
    Budget: 0.00

    Recommended: nothing, since the fleet already meets the target

    """

  with_tool(() => expect_report("", plan, expected))
}

test "leaves out the options over the budget, and keeps one that equals it" with scenarios {
  expected = """
    {depot_at_95}
    Budget: 290,000.00

    Option                                    Cost  Falls short  Availability  Target
    1 bay at workshop                   120,000.00      8.5522%      91.4478%  missed
    2 spare trucks                      170,000.00     12.9247%      87.0753%  missed
    1 spare truck + 1 bay at workshop   205,000.00      4.3021%      95.6979%  met
    2 spare trucks + 1 bay at workshop  290,000.00      2.1488%      97.8512%  met

    Recommended: 1 spare truck + 1 bay at workshop, for 205,000.00

    """

  with_tool(() => expect_report("", "{depot}target 95%\n{depot_options}budget 290000", expected))
}

test "the table of mixes ends with the best that the budget pays for" with scenarios {
  plan = "budget 244999.99\n{depot}target 95%\n{depot_options}{depot_prices}"
  expected = """
    {depot_at_95}
    Budget: 244,999.99

    Option                                   Cost  Falls short  Availability  Target
    1 bay at workshop                  120,000.00      8.5522%      91.4478%  missed
    2 spare trucks                     170,000.00     12.9247%      87.0753%  missed
    1 spare truck + 1 bay at workshop  205,000.00      4.3021%      95.6979%  met

    Mix                      Cost  Falls short  Availability  Target
    1 spare truck       85,000.00     17.6544%      82.3456%  missed
    1 bay at workshop  160,000.00      8.5522%      91.4478%  missed

    Recommended: 1 spare truck + 1 bay at workshop, for 205,000.00

    """

  with_tool(() => expect_report("", plan, expected))
}

test "recommends a mix that costs exactly the budget" with scenarios {
  expected = """
    {depot_at_95}
    Budget: 245,000.00

    Mix                                      Cost  Falls short  Availability  Target
    1 spare truck                       85,000.00     17.6544%      82.3456%  missed
    1 bay at workshop                  160,000.00      8.5522%      91.4478%  missed
    1 spare truck + 1 bay at workshop  245,000.00      4.3021%      95.6979%  met

    Recommended: 1 spare truck + 1 bay at workshop, for 245,000.00

    """

  with_tool(() => expect_report("", "{depot}target 95%\n{depot_prices}budget 245000", expected))
}

test "--exact leaves out what's over the budget, and an empty table isn't printed" with scenarios {
  lines = """
    option cost 500 trucks +3
    option cost 150 trucks +2
    price trucks 100 up to 4 setup 60
    budget 159.99
    """

  expected = """
    Promise: 1 on road, from a fleet of 1
    Chance of falling short: 33.3334%
    Availability: 66.6666%, which misses the target of 90%

    Station  Bays  Expected trucks  Bays busy
    road        1            0.667      66.7%
    shop        1            0.333      33.3%
    Total                    1.000

    Bottleneck: shop

    Budget: 159.99

    Option            Cost  Falls short  Availability  Target
    2 spare trucks  150.00      6.6667%      93.3333%  met

    Recommended: 2 spare trucks, for 150.00

    Exact chance of falling short: 1/3
    Exact expected trucks at road: 2/3
    Exact expected trucks at shop: 1/3
    Exact chance of falling short with 2 spare trucks: 1/15

    """

  with_tool(() => expect_report("--exact", one_truck + lines, expected))
}

test "doesn't say that no option meets the target if one over the budget does" with scenarios {
  expected = """
    {depot_at_95}
    Budget: 120,000.00

    Option                   Cost  Falls short  Availability  Target
    1 bay at workshop  120,000.00      8.5522%      91.4478%  missed

    No listed option within the budget meets the target

    """

  plan = "{depot}{depot_options}budget 120000\n"
  with_tool(() => {
    expect_report("", "{plan}target 95%", expected)
    expect_lines("{plan}target 99%", ["No listed option meets the target"])
  })
}

test "reads a budget a cent short, in a plan with a byte order mark, CR LF and comments"
    with scenarios {
  plan = """
    \u{feff}# Customers are promised 20 working trucks, 95% of the time.
    {depot}target 95%

    {depot_options}budget 204999.99  # a cent short

    """

  expected = """
    {depot_at_95}
    Budget: 204,999.99

    Option                   Cost  Falls short  Availability  Target
    1 bay at workshop  120,000.00      8.5522%      91.4478%  missed
    2 spare trucks     170,000.00     12.9247%      87.0753%  missed

    No listed option within the budget meets the target

    """

  with_tool(() => expect_report("-", plan.replace("\n", "\r\n"), expected))
}

test "doesn't say that no mix meets the target if one over the budget does" with scenarios {
  expected = """
    {depot_at_95}
    Budget: 84,999.99

    No listed option or priced mix within the budget meets the target

    """

  plan = "{depot}{depot_prices}budget 84999.99\n"
  with_tool(() => {
    expect_report("", "{plan}target 95%", expected)
    expect_lines("{plan}target 100%", ["No listed option or priced mix meets the target"])
  })
}
