import ./plan_file

// One truck is there 10/11 of the time. A spare makes that 110/111, a spare and a bay 220/221, and
// two spares 1110/1111. A bay alone changes nothing.
fn verdict(target: Str, options: [Str], prices: [Str] = [], budget: Str? = none) -> Text {
  text = """
    fleet 1
    promise 1 on road
    target {target}
    station road bays 1 time 10d
    station shop bays 1 time 1d
    route road -> shop 1
    route shop -> road 1
    {options.map(option => "option cost {option}").join("\n")}
    {prices.map(price => "price {price}").join("\n")}
    {budget.map(amount => "budget {amount}") else ""}
    """

  match advise(plan_file.parse(text)).verdict {
    :already_met => "already met"
    :buy(chosen) => as_written(chosen.option)
    :over_budget(_) => "over budget"
    :out_of_reach => "out of reach"
  }
}

// An option or a mix, as these tests would list it.
fn as_written(option: Option) -> Text {
  trucks = if option.trucks > 0 { " trucks +{option.trucks}" } else { "" }
  bays = if option.bays[1] > 0 { " shop +{option.bays[1]}" } else { "" }
  "{option.cost.text().without_trailing_zeros()}{trucks}{bays}"
}

test "a stricter target takes a dearer option, however they're listed" {
  options = ["200 trucks +2", "10 shop +1", "110 trucks +1 shop +1", "100 trucks +1"]
  expect verdict("10/11", options) == "already met"
  expect verdict("91%", options) == "100 trucks +1"
  expect verdict("110/111", options) == "100 trucks +1"
  expect verdict("99.1%", options) == "110 trucks +1 shop +1"
  expect verdict("220/221", options) == "110 trucks +1 shop +1"
  expect verdict("99.6%", options) == "200 trucks +2"
  expect verdict("1110/1111", options) == "200 trucks +2"
  expect verdict("99.91%", options) == "out of reach"
  expect verdict("100%", options) == "out of reach"
}

test "equal costs go to the most availability, and then to the first" {
  expect verdict("99%", ["5 trucks +1", "5 trucks +2", "5 trucks +2", "5 trucks +1"])
    == "5 trucks +2"
  expect verdict("99%", ["5 trucks +2", "4.99 trucks +1"]) == "4.99 trucks +1"

  // Two trucks have no use for a third bay, so these tie.
  tied = ["5 trucks +1 shop +1", "5 trucks +1 shop +2"]
  expect verdict("99%", tied) == tied[0]
  expect verdict("99%", tied.reversed()) == tied[1]
}

test "options are never combined, and there may be none" {
  expect verdict("99.5%", ["1 trucks +1", "1 shop +1"]) == "out of reach"
  expect verdict("99%", []) == "out of reach"
}

test "a free option isn't recommended if nothing is needed" {
  expect verdict("90%", ["0 trucks +1"]) == "already met"
}

// What's recommended from one listed option and one price, for a target that a spare meets.
fn verdict_with(option: Str, price: Str) -> Text { verdict("99%", [option], [price]) }

test "an option and a mix go by cost, then by availability, and then the option wins" {
  expect verdict_with("5.01 trucks +2", "trucks 5 up to 3") == "5 trucks +1"
  expect verdict_with("4.99 trucks +1", "trucks 0 up to 3 setup 5") == "4.99 trucks +1"
  expect verdict_with("5 trucks +1", "trucks 0 up to 3 setup 5") == "5 trucks +3"
  expect verdict_with("5 trucks +2", "trucks 5 up to 3") == "5 trucks +2"
  expect verdict_with("5 trucks +1", "trucks 5 up to 3") == "5 trucks +1"

  // The best mix has one bay fewer than this option, and ties with it.
  prices = ["trucks 5 up to 1", "shop 1 up to 3"]
  expect verdict("99.5%", [], prices) == "6 trucks +1 shop +1"
  expect verdict("99.5%", ["6 trucks +1 shop +2"], prices) == "6 trucks +1 shop +2"
}

test "an option or a mix that misses the target loses, and they never join" {
  expect verdict_with("1 shop +1", "trucks 5 up to 3") == "5 trucks +1"
  expect verdict_with("5 trucks +1", "shop 1 up to 3") == "5 trucks +1"
  expect verdict("99.5%", ["1 trucks +1"], ["shop 1 up to 3"]) == "out of reach"
}

test "an option may cost the whole budget, and not a cent more" {
  options = ["200 trucks +2", "10 shop +1", "100 trucks +1"]
  expect verdict("99%", options, budget: "200") == "100 trucks +1"
  expect verdict("99%", options, budget: "100") == "100 trucks +1"
  expect verdict("99%", options, budget: "99.99") == "over budget"
  expect verdict("99%", ["0 trucks +1"], budget: "0") == "0 trucks +1"
}

test "the budget is only blamed if a larger one would do" {
  options = ["200 trucks +2", "100 trucks +1"]
  budget = each("0", "100")
  expect verdict("1110/1111", options, budget: budget) == "over budget"
  expect verdict("99.91%", options, budget: budget) == "out of reach"
  expect verdict("10/11", options, budget: budget) == "already met"
}

test "an option over the budget isn't solved if one within it will do" {
  expect verdict("99%", ["6 trucks +4000000000", "5 trucks +1"], budget: "5") == "5 trucks +1"
}

test "a mix may cost the whole budget, counting its setup, and not a cent more" {
  options = ["1 shop +1"]
  prices = ["trucks 5 up to 2 setup 2"]
  expect verdict("99%", options, prices, budget: "7") == "7 trucks +1"
  expect verdict("99%", options, prices, budget: "6.99") == "over budget"
  expect verdict("1110/1111", options, prices, budget: "11.99") == "over budget"
  expect verdict("99.91%", options, prices, budget: each("0", "11.99", "12")) == "out of reach"
}
