// What the report says of the fleet as it stands.
import server/scenarios { CommandResult, run_command }
import /src/main { expect_lines, with_tool }
import ./plans { one_spare, one_spare_report }

test "the verdict doesn't depend on rounding" with scenarios {
  with_tool(() => {
    expect_lines(one_spare.replace("99.9%", "110/111"), [
      "Availability: 99.0990%, which meets the target of 110/111",
    ])
    expect_lines(one_spare.replace("99.9%", "99.0990990990990990991%"), [
      "Availability: 99.0990%, which misses the target of 99.0990990990990990991%",
    ])
  })
}

test "a fleet that's smaller than the promise always falls short" with scenarios {
  plan = one_spare.replace("promise 1", "promise 3").replace("road bays 1", "road bays unlimited")
  with_tool(() => expect_lines(plan, ["Chance of falling short: 100.0000%"]))
}

test "thirds of a truck are printed so that they add up, and bottlenecks may tie" with scenarios {
  plan = """
    fleet 1
    promise 1 on road
    target 0
    station road bays unlimited time 1h
    station shop bays 1 time 1h
    station wash bays 1 time 60min
    route road -> shop 1
    route shop -> wash 1
    route wash -> road 1
    """

  with_tool(() => expect_lines(plan, [
    "road     unlimited            0.334          -",
    "shop             1            0.333      33.3%",
    "wash             1            0.333      33.3%",
    "Total                         1.000",
    "Bottleneck: shop, wash (tied)",
  ]))
}

test "a road alone has no bottleneck" with scenarios {
  plan = "fleet 2\npromise 2 on road\ntarget 1\nstation road bays 2 time 1d\nroute road -> road 1"
  with_tool(() => expect_lines(plan, [
    "Availability: 100.0000%, which meets the target of 100%",
    "Bottleneck: none, since no station off the road has limited bays",
  ]))
}

test "--exact adds the fractions" with scenarios {
  fractions = """
    Exact chance of falling short: 1/111
    Exact expected trucks at road: 70/37
    Exact expected trucks at shop: 4/37

    """

  with_tool(() => {
    expect run_command("--exact plan")
      == CommandResult { stdout: "{one_spare_report}\n{fractions}" }
    result = run_command("--exact", input: "{one_spare}option cost 1 trucks +1")
    expect result.stdout.ends_with("Exact chance of falling short with 1 spare truck: 1/1111\n")
  })
}
