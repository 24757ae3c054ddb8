// How a refusal reaches the planner. plan_file.tests goes through all the reasons for one.
import server/scenarios
import /src/main { expect_refusal, with_tool }
import ./plans { depot, depot_options, one_spare, one_truck }

test "a refusal exits with 1, and names the line if one is at fault" with scenarios {
  with_tool(() => {
    expect_refusal("fleet", "line 1: expected `fleet TRUCKS`")
    expect_refusal(
      one_spare.replace("shop 1", "shop 99%"),
      "the shares leaving road total 99%, not 100%",
    )
  })
}

test "shares that are a tenth of a percent short are refused" with scenarios {
  plan = "{depot.replace("wash 60%", "wash 59.9%")}target 95%\n{depot_options}"
  with_tool(() => expect_refusal(plan, "the shares leaving inspection total 99.9%, not 100%"))
}

test "a station that trucks never leave is refused" with scenarios {
  plan = """
    fleet 3
    promise 2 on road
    target 70%
    station road bays 2 time 4d
    station shop bays 1 time 1d
    station scrapyard bays unlimited time 1d
    route road -> shop 1
    route shop -> road 99%
    route shop -> scrapyard 1%
    route scrapyard -> scrapyard 1
    """

  with_tool(() => expect_refusal(plan, "no route leads from scrapyard to road, even indirectly"))
}

test "a comment doesn't swallow the options that follow it after a bare CR" with scenarios {
  options = "option cost 9 trucks +2\n# From the dealer\roption cost 5 trucks +1\r"
  with_tool(() => {
    expect_refusal(
      one_spare + options,
      "line 9: a line has to end with LF or CR LF, and not with U+000D",
    )
  })
}

test "refuses a stray plus in a count" with scenarios {
  (plan, line) = each(
    ("{one_truck}option cost 100 trucks ++5\n", 8),
    ("{one_truck.replace("shop bays 1", "shop bays +2")}", 5),
    ("{one_truck}price trucks 100 up to +3\n", 8),
  )

  message = "line {line}: a count is digits alone, so there's a `+` too many"
  with_tool(() => expect_refusal(plan, message))
}

test "a cost of 290.000 isn't taken for the cheapest, at 290" with scenarios {
  options = "option cost 205000 trucks +1\noption cost 290.000 trucks +2"
  with_tool(() => {
    expect_refusal(one_spare + options, "line 9: `290.000` isn't a cost, such as 60000 or 1250.50")
  })
}

test "a second budget is refused, and so is one of 250.000" with scenarios {
  with_tool(() => {
    expect_refusal(
      "{one_truck}budget 100\nbudget 200\n",
      "line 9: the budget was already given on line 8",
    )
    expect_refusal(
      "{one_truck}budget 250.000\n",
      "line 8: `250.000` isn't a cost, such as 60000 or 1250.50",
    )
  })
}

test "a plan with too many mixes is refused" with scenarios {
  lines = """
    target 95%
    price trucks 85000 up to 136
    price workshop 120000 up to 72
    price wash 25000 up to 1
    """

  with_tool(() => {
    expect_refusal(depot + lines, "the limits allow 20,001 mixes, which is more than 20,000")
  })
}
