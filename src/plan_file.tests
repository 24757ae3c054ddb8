const sample = """
  fleet 5
  promise 3 on road  # Comments are ignored.
  target 99.5%
  station shop bays 2 time 1.5h
  station road bays unlimited time 2d
  route road -> shop 1
  route shop -> shop 1/3
  route shop -> road 2/3
  option cost 1250.50 shop +1 trucks +2
  """

test "reads a plan, and puts the road first" {
  plan = parse(each(sample, "\u{feff}{sample.replace("\n", "\r\n\r\n")}"))
  expect plan.fleet == 5 and plan.promise == 3 and plan.target.equals(Ratio(199, 200))
  expect plan.stations.map(station => station.name) == ["road", "shop"]
  expect plan.stations[0].bays == :unlimited and plan.stations[1].bays == :limited(2)
  expect plan.stations[0].minutes.equals(Ratio(2880)) and plan.stations[1].minutes.equals(Ratio(90))
  expect plan.routing.shares[0][1].equals(Ratio(1))
    and plan.routing.shares[1][0].equals(Ratio(2, 3))
}

// Everything that Unicode counts as the end of a line.
table Ending   | text: Str  | is_usual: Bool {
  lf           | "\n"       | true
  cr_lf        | "\r\n"     | true
  cr           | "\r"       | false
  vertical_tab | "\u{b}"    | false
  form_feed    | "\u{c}"    | false
  next_line    | "\u{85}"   | false
  line         | "\u{2028}" | false
  paragraph    | "\u{2029}" | false
}

test "however its lines end, a plan is read whole or else refused" (extras: [(Ending, Bool)?; 4]) {
  var text = "{sample}\n", plain = "{sample}\n", is_usual = true
  for at, extra in extras {
    (ending, has_comment) = extra else continue
    option = "option cost {at} trucks +1"
    text.add("{option}{if has_comment { " # a quote" } else { "" }}{ending.text}")
    plain.add("{option}\n")
    is_usual = is_usual and ending.is_usual
  }

  plan = parse(text) catch _ {
    expect not is_usual
    return
  }

  expect plan.options == parse(plain).options
}

// Why the sample is refused after one edit.
fn refusal(before: Str, after: Str) -> Text {
  _ = parse(sample.replace(before, after)) catch e {
    return if e.line is some(line) { "{line}: {e.message}" } else { e.message }
  }

  "accepted"
}

test "refuses routes that lose, make up or strand trucks" {
  expect refusal("1/3", "25%") == "the shares leaving shop total 11/12, not 100%"
  expect refusal("shop 1\n", "shop 0.999\n") == "the shares leaving road total 99.9%, not 100%"
  expect refusal("2/3", "7/6") == "8: `7/6` isn't a share from 0 to 1, such as 25%, 0.25 or 1/4"
  expect refusal("1/3", "5/6") == "the shares leaving shop total 150%, not 100%"
  expect refusal("route road -> shop 1", "") == "the shares leaving road total 0%, not 100%"
  expect refusal("road -> shop", "road -> road")
    == "no route leads from road to shop, even indirectly"
  expect refusal("shop -> shop", "shop -> road") == "8: there's already a route from shop to road"
  expect refusal("shop -> shop", "shop -> wash") == "7: no station is named wash"
}

test "refuses lines that are missing, repeated or malformed" {
  expect refusal("fleet 5", "") == "the plan needs a line `fleet TRUCKS`"
  expect refusal("fleet 5", "fleet 5\nfleet 6") == "2: the fleet was already given on line 1"
  expect refusal("fleet", "feet")
    == "1: `feet` isn't one of fleet, promise, target, station, route, option, price, budget"
  expect refusal("3 on road", "3") == "2: expected `promise TRUCKS on STATION`"
  expect refusal("3 on road", "3 on street") == "2: no station is named street"
  expect refusal("station road", "station shop") == "5: there's already a station named shop"
  expect refusal("station shop", "station sh\u{1b}op") == "4: a name can't have control characters"
  expect refusal("unlimited", "2") == "2: road has 2 bays, so 3 trucks can never work there"
}

test "refuses a line break inside a line, and lets a blank one at either end pass" {
  expect refusal("\n", "\r") == "1: a line has to end with LF or CR LF, and not with U+000D"
  expect refusal("are ignored", "are\u{2028}ignored")
    == "2: a line has to end with LF or CR LF, and not with U+2028"
  expect refusal("\n", each("\r\r\n", "\n\r", "\n\u{c}\n", "\t#\ta tab\n")) == "accepted"
}

test "refuses a count that's out of range" {
  count = each("0", "-1", "2.5", "4294967296", "99999999999999999999")
  expect refusal("fleet 5", "fleet {count}")
    == "1: `{count}` isn't a whole number from 1 to 4294967295"
  expect refusal("bays 2", "bays {count}")
    == "4: `{count}` isn't a whole number from 1 to 4294967295"
}

// Every place where a plan has a count, by the text that comes just before it.
table CountPlace | before: Str  | line: Size {
  fleet          | "fleet "     | 1
  promise        | "promise "   | 2
  bays           | "shop bays " | 4
  extra_bays     | "shop +"     | 9
  extra_trucks   | "trucks +"   | 9
  limit          | "up to "     | 10
}

fn CountPlace.parse_with(self, prefix: Str) -> Plan {
  parse("{sample}\nprice trucks 100 up to 3".replace(@before, "{@before}{prefix}"))
}

test "refuses a count with a sign, wherever it stands, and names its line" {
  place = each(CountPlace.all)
  _ = place.parse_with(each("+", "+0", "0+", "++", "-", "+-", "\u{ff0b}")) catch e {
    expect e.line == place.line
    return
  }

  panic("the plan was accepted")
}

test "a count may have leading zeros" {
  place = each(CountPlace.all)
  expect place.parse_with("0".repeat(each(1, 40))) == place.parse_with("")
}

test "accepts the largest count and the longest number, and no more digits" {
  expect parse(sample.replace("fleet 5", "fleet 4294967295")).fleet == 4_294_967_295
  expect refusal("99.5%", "0.{"9".repeat(4999)}") == "accepted"
  long = "0.{"9".repeat(5000)}"
  expect refusal("99.5%", long) == "3: `{long}` isn't a share from 0 to 1, such as 25%, 0.25 or 1/4"
}

test "accepts a cost from nothing to the largest, with up to two decimals" {
  cost = each("0", "7", "7.5", "7.50", ".5", "92233720368547758.07")
  expect refusal("1250.50", cost) == "accepted"
  expect refusal("1250.50", "92233720368547758.08")
    == "9: `92233720368547758.08` isn't a cost, such as 60000 or 1250.50"
}

test "case matters in a station's name" {
  expect refusal("3 on road", "3 on Road") == "2: no station is named Road"
  expect refusal("station road", "station Shop bays 1 time 1h\nstation road")
    == "the shares leaving Shop total 0%, not 100%"
}

test "refuses a time that's zero or has no unit" {
  time = each("0h", "-1h", "90", "h", "2m")
  expect refusal("1.5h", time) == "4: `{time}` isn't a time above zero, such as 45min, 1.5h or 30d"
}

test "refuses a target above one" {
  target = each("95", "100.1%")
  expect refusal("99.5%", target)
    == "3: `{target}` isn't a share from 0 to 1, such as 25%, 0.25 or 1/4"
}

test "reads an option, and expands the plan by it" {
  plan = parse(sample)
  expect plan.options == [Option { cost: 1250.50, trucks: 2, bays: [0, 1] }]
  expanded = plan.expanded(plan.options[0])
  expect expanded.fleet == 7 and expanded.promise == 3
  expect expanded.stations.map(station => station.bays) == [:unlimited, :limited(3)]
}

test "refuses an option that makes no sense" {
  cost = each("-1", "+1", "0.001", "1.250", "1,000", "29e3", ".", "free", "99999999999999999999")
  expect refusal("1250.50", cost) == "9: `{cost}` isn't a cost, such as 60000 or 1250.50"
  expect refusal("shop +1 trucks +2", each("", "shop", "shop 1", "shop -1", "shop +1 trucks"))
    == "9: expected `option cost AMOUNT [trucks +COUNT] [STATION +BAYS]...`"
  expect refusal("trucks +2", "shop +2") == "9: this option names shop twice"
  expect refusal("shop +1", "road +1") == "9: road already has unlimited bays"
  expect refusal("shop +1", "wash +1") == "9: no station is named wash"
  expect refusal("station shop", "station trucks")
    == "4: a station can't be named trucks, since options use that word"
}

// Why the sample is refused with more lines, from line 10 on.
fn refusal_with(lines: Str) -> Text { refusal("trucks +2", "trucks +2\n{lines}") }

test "reads prices, with or without a setup" {
  expect parse(sample).prices is none
  expect parse("price shop 0.5 up to 500 setup 40\n{sample}\nprice trucks 85000 up to 1").prices
    == Prices {
      trucks: Price { unit: 85000, setup: 0, limit: 1 },
      bays: [not_for_sale, Price { unit: 0.50, setup: 40, limit: 500 }],
    }
}

test "refuses a malformed price" {
  rest = each("", "5", "5 up to", "5 upto 2", "5 up to 2 9", "5 up to 2 setup", "5 setup 1 up to 2")
  malformed = "10: expected `price trucks|STATION AMOUNT up to LIMIT [setup AMOUNT]`"
  expect refusal_with("price shop {rest}") == malformed
  expect refusal_with("price shop 5 up to 2 setup 1 setup 1") == malformed
}

test "refuses a price or a setup that isn't written as a cost" {
  cost = each("-1", "+1", "85.000", "85,000", "29e3", "92233720368547758.08")
  expect refusal_with(each("price trucks {cost} up to 1", "price shop 1 up to 1 setup {cost}"))
    == "10: `{cost}` isn't a cost, such as 60000 or 1250.50"
}

test "refuses a limit that's out of range" {
  limit = each("0", "-1", "501", "2.5", "unlimited", "99999999999999999999")
  expect refusal_with("price trucks 1 up to {limit}")
    == "10: `{limit}` isn't a whole number from 1 to 500"
}

test "refuses a price for a thing that has one, or can't be bought" {
  thing = each("trucks", "shop")
  expect refusal_with("price {thing} 1 up to 1\nprice {thing} 1 up to 1")
    == "11: there's already a price for {thing}"
  expect refusal_with("price wash 1 up to 1") == "10: no station is named wash"
  expect refusal("unlimited time 2d", "{each("3", "unlimited")} time 2d\nprice road 1 up to 1")
    == "6: road is where trucks work, so its bays can't be priced"
  yard = "station yard bays unlimited time 1h\nroute road -> yard 1\nroute yard -> shop 1"
  expect refusal("route road -> shop 1", "{yard}\nprice yard 1 up to 1")
    == "9: yard already has unlimited bays"
}

// Why a ring of stations is refused, if each that's off the road is priced up to its limit.
fn refusal_of_limits(limits: [Int]) -> Text {
  var text = "fleet 1\npromise 1 on s0\ntarget 0\n"
  for at in 0..=limits.size {
    text.add("station s{at} bays 1 time 1h\nroute s{at} -> s{(at + 1) % (limits.size + 1)} 1\n")
    if at > 0 { text.add("price s{at} 1 up to {limits[at - 1]}\n") }
  }

  refusal(sample, text)
}

test "accepts 20,000 mixes, and says how many there are if there are more" {
  expect refusal_of_limits([112, 58, 2]) == "accepted"
  expect refusal_of_limits([136, 72, 1])
    == "the limits allow 20,001 mixes, which is more than 20,000"
  expect refusal_with("price trucks 1 up to 500\nprice shop 1 up to 39")
    == "the limits allow 20,039 mixes, which is more than 20,000"

  // 256 to the power 8 is 0 in 64 bits.
  expect refusal_of_limits(List.filled(8, 255))
    == "the limits allow 18,446,744,073,709,551,615 mixes, which is more than 20,000"
}

test "accepts a mix that costs as much as a cost can, and not a cent more" {
  expect refusal_with(
    each(
      "price trucks 92233720368547758.07 up to 1",
      "price trucks 46116860184273879.03 up to 2 setup 0.01",
      "price trucks 92233720368547758 up to 1\nprice shop 0.01 up to 7",
    )
  ) == "accepted"
  expect refusal_with(
    each(
      "price trucks 46116860184273879.04 up to 2",
      "price shop 46116860184273879.03 up to 2 setup 0.02",
      "price trucks 92233720368547758 up to 1\nprice shop 0.01 up to 8",
    )
  ) == "the dearest mix would cost more than 92,233,720,368,547,758.07"
}

test "reads a budget from nothing to the largest cost, on any line" {
  expect parse(sample).budget is none
  amount = each("0.00", "244999.99", "92233720368547758.07")
  plan = parse(each("budget {amount}\n{sample}", "{sample}\nbudget {amount}  # for this year"))
  expect plan.budget.map(budget => budget.text()) == amount
}

test "refuses a budget that's malformed or given twice" {
  expect refusal_with(each("budget", "budget 250 000", "budget up to 5"))
    == "10: expected `budget AMOUNT`"
  cost = each("-1", "+1", "250.000", "250,000", "25e4", "unlimited", "92233720368547758.08")
  expect refusal_with("budget {cost}") == "10: `{cost}` isn't a cost, such as 60000 or 1250.50"
  expect refusal_with("budget 100\nbudget {each("100", "200")}")
    == "11: the budget was already given on line 10"
}

test "a budget excuses no mistake in what it can't pay for" {
  expect refusal_with("budget 0\noption cost 5 wash +1") == "11: no station is named wash"
  expect refusal_with("budget 0\nprice trucks 1 up to 500\nprice shop 1 up to 39")
    == "the limits allow 20,039 mixes, which is more than 20,000"
  expect refusal_with("budget 0\nprice trucks 46116860184273879.04 up to 2")
    == "the dearest mix would cost more than 92,233,720,368,547,758.07"
}

data Amount { thousands: u16, ones: Ones, cents: Cents? }
type Ones = Int where 0 <= it <= 999
type Cents = Int where 0 <= it <= 99

fn Amount.text(self, separator: Str, point: Str) -> Text {
  whole = (Int(@thousands) * 1000 + @ones).with_commas().replace(",", separator)
  whole + (@cents.map(cents => "{point}{cents.zero_pad(2)}") else "")
}

test "however a cost is punctuated, it's read as what was meant or else refused" (amount: Amount) {
  written =
    amount.text(separator: each("", ".", ",", "'", "_", " ", "\u{a0}"), point: each(".", ","))
  plan = parse(sample.replace("1250.50", written)) catch e {
    expect e.line == 9 and written != amount.text(separator: "", point: ".")
    return
  }

  meant = Amount { ..amount, cents: amount.cents else 0 }
  expect "{plan.options[0].cost}" == meant.text(separator: "", point: ".")
}

type Exponent = Int where 0 <= it <= 80
type Factor = Int where 1 <= it <= 30

test "a target is printed as exactly what was asked for" (
  above: u8,
  twos: Exponent,
  fives: Exponent,
  rest: Factor,
) {
  below = ratio.nat(2).pow(twos).mul(ratio.nat(5).pow(fives)).mul(ratio.nat(rest))
  target = Ratio { numerator: ratio.nat(above), denominator: below }
  if Ratio(1).is_below(target) { return }
  expect parse(sample.replace("99.5%", numbers.share_text(target))).target.equals(target)
}

test "a damaged plan is read or refused, and never panics" (position: u16, replacement: Text) {
  at = Int(position) % sample.size
  _ = parse("{sample[..at]}{replacement}{sample[at + 1..]}") catch _ { return }
}
