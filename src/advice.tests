import ./plan_file

// One truck is there 10/11 of the time. A spare makes that 110/111, a spare and a bay 220/221, and
// two spares 1110/1111. A bay alone changes nothing.
fn verdict(target: Str, options: [Str], price: Str? = none, budget: Str? = none) -> Verdict {
  text = """
    fleet 1
    promise 1 on road
    target {target}
    station road bays 1 time 10d
    station shop bays 1 time 1d
    route road -> shop 1
    route shop -> road 1
    {options.map(option => "option cost {option}").join("\n")}
    {price.map(terms => "price {terms}") else ""}
    {budget.map(amount => "budget {amount}") else ""}
    """

  advise(plan_file.parse(text)).verdict
}

test "a stricter target takes a dearer option, however they're listed" {
  options = ["200 trucks +2", "10 shop +1", "110 trucks +1 shop +1", "100 trucks +1"]
  expect verdict("10/11", options) == :already_met
  expect verdict("91%", options) == :buy(3)
  expect verdict("110/111", options) == :buy(3)
  expect verdict("99.1%", options) == :buy(2)
  expect verdict("220/221", options) == :buy(2)
  expect verdict("99.6%", options) == :buy(0)
  expect verdict("1110/1111", options) == :buy(0)
  expect verdict("99.91%", options) == :out_of_reach
  expect verdict("100%", options) == :out_of_reach
}

test "equal costs go to the most availability, and then to the first" {
  expect verdict("99%", ["5 trucks +1", "5 trucks +2", "5 trucks +2", "5 trucks +1"]) == :buy(1)
  expect verdict("99%", ["5 trucks +2", "4.99 trucks +1"]) == :buy(1)
}

test "options are never combined, and there may be none" {
  expect verdict("99.5%", ["1 trucks +1", "1 shop +1"]) == :out_of_reach
  expect verdict("99%", []) == :out_of_reach
}

test "a free option isn't recommended if nothing is needed" {
  expect verdict("90%", ["0 trucks +1"]) == :already_met
}

// What's recommended from one listed option and one price, for a target that a spare meets.
fn verdict_with(option: Str, price: Str) -> Verdict { verdict("99%", [option], price) }

test "an option and a mix go by cost, then by availability, and then the option wins" {
  expect verdict_with("5.01 trucks +2", "trucks 5 up to 3") == :buy_mix(0)
  expect verdict_with("4.99 trucks +1", "trucks 0 up to 3 setup 5") == :buy(0)
  expect verdict_with("5 trucks +1", "trucks 0 up to 3 setup 5") == :buy_mix(0)
  expect verdict_with("5 trucks +2", "trucks 5 up to 3") == :buy(0)
  expect verdict_with("5 trucks +1", "trucks 5 up to 3") == :buy(0)
}

test "an option or a mix that misses the target loses, and they never join" {
  expect verdict_with("1 shop +1", "trucks 5 up to 3") == :buy_mix(0)
  expect verdict_with("5 trucks +1", "shop 1 up to 3") == :buy(0)
  expect verdict("99.5%", ["1 trucks +1"], price: "shop 1 up to 3") == :out_of_reach
}

test "an option may cost the whole budget, and not a cent more" {
  options = ["200 trucks +2", "10 shop +1", "100 trucks +1"]
  expect verdict("99%", options, budget: "200") == :buy(2)
  expect verdict("99%", options, budget: "100") == :buy(1)
  expect verdict("99%", options, budget: "99.99") is :over_budget(_)
  expect verdict("99%", ["0 trucks +1"], budget: "0") == :buy(0)
}

test "the budget is only blamed if a larger one would do" {
  options = ["200 trucks +2", "100 trucks +1"]
  budget = each("0", "100")
  expect verdict("1110/1111", options, budget: budget) is :over_budget(_)
  expect verdict("99.91%", options, budget: budget) == :out_of_reach
  expect verdict("10/11", options, budget: budget) == :already_met
}

test "an option over the budget isn't solved if one within it will do" {
  expect verdict("99%", ["6 trucks +4000000000", "5 trucks +1"], budget: "5") == :buy(0)
}

test "a mix may cost the whole budget, counting its setup, and not a cent more" {
  options = ["1 shop +1"]
  price = "trucks 5 up to 2 setup 2"
  expect verdict("99%", options, price, budget: "7") == :buy_mix(0)
  expect verdict("99%", options, price, budget: "6.99") is :over_budget(_)
  expect verdict("1110/1111", options, price, budget: "11.99") is :over_budget(_)
  expect verdict("99.91%", options, price, budget: each("0", "11.99", "12")) == :out_of_reach
}
