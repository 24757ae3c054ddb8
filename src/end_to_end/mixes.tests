// The table of mixes, and how they compete with the listed options.
import server/scenarios
import /src/main { expect_report, with_tool }
import ./plans { depot, depot_stations, one_truck, twin_stations, twins }

test "shows what each further sum buys, and recommends the best mix" with scenarios {
  lines = """
    target 99%
    price trucks 85000 up to 6
    price inspection 60000 up to 2
    price workshop 120000 up to 3
    price wash 25000 up to 2
    """

  expected = """
    Promise: 20 on road, from a fleet of 24
    Chance of falling short: 24.2450%
    Availability: 75.7550%, which misses the target of 99%

    {depot_stations}
    Mix                                                             Cost  Falls short  Availability  Target
    1 spare truck                                              85,000.00     17.6544%      82.3456%  missed
    1 bay at workshop                                         120,000.00      8.5522%      91.4478%  missed
    1 bay at inspection + 1 bay at workshop                   180,000.00      7.6128%      92.3872%  missed
    1 spare truck + 1 bay at workshop                         205,000.00      4.3021%      95.6979%  missed
    1 spare truck + 1 bay at inspection + 1 bay at workshop   265,000.00      3.7753%      96.2247%  missed
    2 spare trucks + 1 bay at workshop                        290,000.00      2.1488%      97.8512%  missed
    2 spare trucks + 1 bay at inspection + 1 bay at workshop  350,000.00      1.8712%      98.1288%  missed
    3 spare trucks + 1 bay at workshop                        375,000.00      1.0696%      98.9304%  missed
    2 spare trucks + 2 bays at workshop                       410,000.00      0.8858%      99.1142%  met

    Recommended: 2 spare trucks + 2 bays at workshop, for 410,000.00

    """

  with_tool(() => expect_report("", depot + lines, expected))
}

test "a mix that's a hair under the target misses it" with scenarios {
  plan = one_truck.replace("90%", "0.9333333333333333333333333333333333333334")
  expected = """
    Promise: 1 on road, from a fleet of 1
    Chance of falling short: 33.3334%
    Availability: 66.6666%, which misses the target of 93.33333333333333333333333333333333333334%

    Station  Bays  Expected trucks  Bays busy
    road        1            0.667      66.7%
    shop        1            0.333      33.3%
    Total                    1.000

    Bottleneck: shop

    Mix               Cost  Falls short  Availability  Target
    1 spare truck   100.00     14.2858%      85.7142%  missed
    2 spare trucks  200.00      6.6667%      93.3333%  missed
    3 spare trucks  300.00      3.2259%      96.7741%  met

    Recommended: 3 spare trucks, for 300.00

    Exact chance of falling short: 1/3
    Exact expected trucks at road: 2/3
    Exact expected trucks at shop: 1/3
    Exact chance of falling short with 1 spare truck: 1/7
    Exact chance of falling short with 2 spare trucks: 1/15
    Exact chance of falling short with 3 spare trucks: 1/31

    """

  with_tool(() => expect_report("--exact", "{plan}price trucks 100 up to 010\n", expected))
}

test "a mix that still always falls short has no row" with scenarios {
  plan = """
    fleet 1
    promise 3 on road
    target 1/2
    station road bays unlimited time 3d
    station shop bays unlimited time 1d
    route road -> shop 100%
    route shop -> road 100%
    price trucks 100 up to 5
    """

  expected = """
    Promise: 3 on road, from a fleet of 1
    Chance of falling short: 100.0000%
    Availability: 0.0000%, which misses the target of 50%

    Station       Bays  Expected trucks  Bays busy
    road     unlimited            0.750          -
    shop     unlimited            0.250          -
    Total                         1.000

    Bottleneck: none, since no station off the road has limited bays

    Mix               Cost  Falls short  Availability  Target
    2 spare trucks  200.00     57.8125%      42.1875%  missed
    3 spare trucks  300.00     26.1719%      73.8281%  met

    Recommended: 3 spare trucks, for 300.00

    Exact chance of falling short: 1
    Exact expected trucks at road: 3/4
    Exact expected trucks at shop: 1/4
    Exact chance of falling short with 2 spare trucks: 37/64
    Exact chance of falling short with 3 spare trucks: 67/256

    """

  with_tool(() => expect_report("--exact", plan, expected))
}

test "a mix that cuts the chance of falling short by exactly a tenth has a row" with scenarios {
  plan = """
    fleet 1
    promise 1 on road
    target 100%
    station road bays unlimited time 1d
    station shop bays unlimited time 9d
    route road -> shop 1
    route shop -> road 1
    price trucks 10 up to 3
    """

  expected = """
    Promise: 1 on road, from a fleet of 1
    Chance of falling short: 90.0000%
    Availability: 10.0000%, which misses the target of 100%

    Station       Bays  Expected trucks  Bays busy
    road     unlimited            0.100          -
    shop     unlimited            0.900          -
    Total                         1.000

    Bottleneck: none, since no station off the road has limited bays

    Mix              Cost  Falls short  Availability  Target
    1 spare truck   10.00     81.0000%      19.0000%  missed
    2 spare trucks  20.00     72.9000%      27.1000%  missed
    3 spare trucks  30.00     65.6100%      34.3900%  missed

    No listed option or priced mix meets the target

    """

  with_tool(() => expect_report("", plan, expected))
}

test "free bays are only bought as far as trucks could use them" with scenarios {
  expected = """
    Promise: 2 on road, from a fleet of 3
    Chance of falling short: 33.3334%
    Availability: 66.6666%, which misses the target of 70%

    {twin_stations}
    Mix             Cost  Falls short  Availability  Target
    2 bays at shop  0.00     28.3583%      71.6417%  met

    Recommended: 2 bays at shop, for 0.00

    """

  with_tool(() => expect_report("", "{twins}target 70%\nprice shop 0 up to 9\n", expected))
}

test "shows the mix with the most availability if nothing meets the target" with scenarios {
  lines = """
    target 99.9%
    option cost 120000 workshop +1
    price trucks 85000 up to 4
    price wash 25000 up to 1
    """

  expected = """
    Promise: 20 on road, from a fleet of 24
    Chance of falling short: 24.2450%
    Availability: 75.7550%, which misses the target of 99.9%

    {depot_stations}
    Option                   Cost  Falls short  Availability  Target
    1 bay at workshop  120,000.00      8.5522%      91.4478%  missed

    Mix                                   Cost  Falls short  Availability  Target
    1 spare truck                    85,000.00     17.6544%      82.3456%  missed
    2 spare trucks                  170,000.00     12.9247%      87.0753%  missed
    3 spare trucks                  255,000.00      9.5016%      90.4984%  missed
    4 spare trucks                  340,000.00      7.0069%      92.9931%  missed
    4 spare trucks + 1 bay at wash  365,000.00      6.9818%      93.0182%  missed

    No listed option or priced mix meets the target

    """

  with_tool(() => expect_report("", depot + lines, expected))
}

test "a fleet that meets the target is shown no mixes" with scenarios {
  lines = """
    target 75%
    price trucks 0 up to 112
    price workshop 120000 up to 58
    price wash 25000 up to 2
    """

  expected = """
    Promise: 20 on road, from a fleet of 24
    Chance of falling short: 24.2450%
    Availability: 75.7550%, which meets the target of 75%

    {depot_stations}
    Recommended: nothing, since the fleet already meets the target

    """

  with_tool(() => expect_report("", depot + lines, expected))
}

test "shows the best mix even if a listed option is cheaper" with scenarios {
  lines = """
    target 95%
    option cost 425000 trucks +5
    option cost 400000 trucks +1 workshop +2
    price trucks 85000 up to 8
    price workshop 120000 up to 3 setup 400000.50
    """

  expected = """
    Promise: 20 on road, from a fleet of 24
    Chance of falling short: 24.2450%
    Availability: 75.7550%, which misses the target of 95%

    {depot_stations}
    Option                                    Cost  Falls short  Availability  Target
    1 spare truck + 2 bays at workshop  400,000.00      2.2692%      97.7308%  met
    5 spare trucks                      425,000.00      5.1792%      94.8208%  missed

    Mix                   Cost  Falls short  Availability  Target
    1 spare truck    85,000.00     17.6544%      82.3456%  missed
    2 spare trucks  170,000.00     12.9247%      87.0753%  missed
    3 spare trucks  255,000.00      9.5016%      90.4984%  missed
    4 spare trucks  340,000.00      7.0069%      92.9931%  missed
    5 spare trucks  425,000.00      5.1792%      94.8208%  missed
    6 spare trucks  510,000.00      3.8348%      96.1652%  met

    Recommended: 1 spare truck + 2 bays at workshop, for 400,000.00

    """

  with_tool(() => expect_report("", depot + lines, expected))
}

test "a listed option wins a tie with a mix" with scenarios {
  lines = """
    target 70%
    price wash 60 up to 2 setup 40
    option cost 100 shop +1
    """

  expected = """
    Promise: 2 on road, from a fleet of 3
    Chance of falling short: 33.3334%
    Availability: 66.6666%, which misses the target of 70%

    {twin_stations}
    Option           Cost  Falls short  Availability  Target
    1 bay at shop  100.00     28.4917%      71.5083%  met

    Mix              Cost  Falls short  Availability  Target
    1 bay at wash  100.00     28.4917%      71.5083%  met

    Recommended: 1 bay at shop, for 100.00

    """

  with_tool(() => expect_report("", twins + lines, expected))
}

test "--exact has the mixes after the options" with scenarios {
  lines = """
    target 128/179
    option cost 300 trucks +1
    price wash 100.25 up to 2
    price shop 100.25 up to 2
    price trucks 250 up to 1
    """

  expected = """
    Promise: 2 on road, from a fleet of 3
    Chance of falling short: 33.3334%
    Availability: 66.6666%, which misses the target of 128/179

    {twin_stations}
    Option           Cost  Falls short  Availability  Target
    1 spare truck  300.00     19.2661%      80.7339%  met

    Mix              Cost  Falls short  Availability  Target
    1 bay at wash  100.25     28.4917%      71.5083%  met

    Recommended: 1 bay at wash, for 100.25

    Exact chance of falling short: 1/3
    Exact expected trucks at road: 23/12
    Exact expected trucks at shop: 13/24
    Exact expected trucks at wash: 13/24
    Exact chance of falling short with 1 spare truck: 21/109
    Exact chance of falling short with 1 bay at wash: 51/179

    """

  with_tool(() => expect_report("--exact", twins + lines, expected))
}
