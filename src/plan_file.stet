// Reads a plan from text. README.md describes the format.
import ./convolution { Count }
import ./numbers
import ./plan { Bays, Money, Option, Plan, Price, Prices, Station, max_limit, not_for_sale }
import ./pricing { max_mixes }
import ./ratio { Ratio, nat }
import ./routing { Routing }

// Why a plan can't be used. There's no line if something is missing.
pub data Refusal { line: Size?, message: Text }

table Keyword | form: Str {
  fleet       | "fleet TRUCKS"
  promise     | "promise TRUCKS on STATION"
  target      | "target SHARE"
  station     | "station NAME bays COUNT time DURATION"
  route       | "route FROM -> TO SHARE"
  option      | "option cost AMOUNT [trucks +COUNT] [STATION +BAYS]..."
  price       | "price trucks|STATION AMOUNT up to LIMIT [setup AMOUNT]"
  budget      | "budget AMOUNT"
}

table TimeUnit | minutes: Size {
  min          | 1
  h            | 60
  d            | 1440
}

data Line { number: Size, keyword: Keyword, values: List<Text> }

fn Line.refusal(self, take message: Text) -> Refusal { Refusal { line: @number, message } }

fn Line.malformed(self) -> Refusal { @refusal("expected `{@keyword.form}`") }

// The lines may come in any order.
pub fn parse(text: Str) -> Plan {
  lines = split_lines(text)

  fleet_line = only_line(lines, :fleet)
  [trucks] = fleet_line.values else fail fleet_line.malformed()
  fleet = fleet_line.count(trucks)

  target_line = only_line(lines, :target)
  [share] = target_line.values else fail target_line.malformed()
  target = target_line.share(share)

  promise_line = only_line(lines, :promise)
  [promised, "on", road] = promise_line.values else fail promise_line.malformed()
  promise = promise_line.count(promised)

  var stations = read_stations(lines)
  road_station = stations.remove(promise_line.position(stations, road))
  if road_station.bays is :limited(bays) and bays < promise {
    fail promise_line.refusal(
      "{road} has {bays.with_noun("bay", "bays")}, so {promise} trucks can never work there"
    )
  }

  stations.insert(0, road_station)
  routing = read_routing(lines, stations)
  options = lines.filter(line => line.keyword == :option).map(line => read_option(line, stations))
  prices = read_prices(lines, stations)
  Plan { fleet, promise, target, stations, routing, options, prices, budget: read_budget(lines) }
}

fn split_lines(text: Str) -> List<Line> {
  var lines = List<Line>()
  for index, line in text.trim_prefix("\u{feff}").lines() {
    if line.trim().char_list().first_where(is_line_break) is some(stray) {
      code = "U+{Int(stray).hex(4).upper_ascii()}"
      message = "a line has to end with LF or CR LF, and not with {code}"
      fail Refusal { line: index + 1, message }
    }

    words = line.cut('#').0.words().map(word => "{word}")
    first = words.first() else continue
    keyword = Keyword.from_name(first) else {
      known = Keyword.all.map(each => each.name).join(", ")
      fail Refusal { line: index + 1, message: "`{first}` isn't one of {known}" }
    }

    lines.push(Line { number: index + 1, keyword, values: words[1..] })
  }

  lines
}

// Some editors begin a new line at these and others don't, so nobody can tell where a comment that
// has one was meant to end.
fn is_line_break(c: Char) -> Bool { c is '\n'..='\r' | '\u{85}' | '\u{2028}' | '\u{2029}' }

fn only_line(lines: [Line], keyword: Keyword) -> Line {
  optional_line(lines, keyword)
    else fail Refusal { line: none, message: "the plan needs a line `{keyword.form}`" }
}

fn optional_line(lines: [Line], keyword: Keyword) -> Line? {
  match lines.filter(line => line.keyword == keyword) {
    [] => none
    [line] => line
    [first, second, ..] =>
      fail second.refusal("the {keyword.name} was already given on line {first.number}")
  }
}

fn read_stations(lines: [Line]) -> List<Station> {
  var stations = List<Station>()
  for line in lines.filter(line => line.keyword == :station) {
    [name, "bays", bays, "time", time] = line.values else fail line.malformed()
    if name.char_list().any(c => c.is_unsafe_to_print()) {
      fail line.refusal("a name can't have control characters")
    }

    if name == "trucks" {
      fail line.refusal("a station can't be named trucks, since options use that word")
    }

    if stations.any(station => station.name == name) {
      fail line.refusal("there's already a station named {name}")
    }

    stations.push(Station { name, bays: line.bays(bays), minutes: line.minutes(time) })
  }

  stations
}

fn read_routing(lines: [Line], stations: [Station]) -> Routing {
  var shares = List.filled(stations.size, List.filled(stations.size, Ratio(0)))
  var listed = Set<(Size, Size)>()
  for line in lines.filter(line => line.keyword == :route) {
    [from_name, "->", to_name, share] = line.values else fail line.malformed()
    from = line.position(stations, from_name)
    to = line.position(stations, to_name)
    if listed.has((from, to)) {
      fail line.refusal("there's already a route from {from_name} to {to_name}")
    }

    listed.add((from, to))
    shares[from][to] = line.share(share)
  }

  Routing(shares) catch fault {
    message = match fault {
      :bad_total(at, total) =>
        "the shares leaving {stations[at].name} total {numbers.share_text(total)}, not 100%"
      :no_way(from, to) =>
        "no route leads from {stations[from].name} to {stations[to].name}, even indirectly"
    }

    fail Refusal { line: none, message }
  }
}

fn read_option(line: Line, stations: [Station]) -> Option {
  ["cost", amount, _, _, ..] = line.values else fail line.malformed()
  var option = Option { cost: line.cost(amount), trucks: 0, bays: List.filled(stations.size, 0) }
  var named = Set<Text>()
  for addition in line.values[2..].chunks(2) {
    [name, signed] = addition else fail line.malformed()
    count = line.count(signed.strip_prefix("+") else fail line.malformed())
    if named.has(name) { fail line.refusal("this option names {name} twice") }
    named.add(name)

    if name == "trucks" {
      option.trucks = count
    } else {
      at = line.position(stations, name)
      if stations[at].bays is :unlimited { fail line.refusal("{name} already has unlimited bays") }
      option.bays[at] = count
    }
  }

  option
}

fn read_prices(lines: [Line], stations: [Station]) -> Prices? {
  var prices = Prices { trucks: not_for_sale, bays: List.filled(stations.size, not_for_sale) }
  var named = Set<Text>()
  for line in lines.filter(line => line.keyword == :price) {
    (name, price) = read_price(line)
    if named.has(name) { fail line.refusal("there's already a price for {name}") }
    named.add(name)

    if name == "trucks" {
      prices.trucks = price
    } else {
      at = line.position(stations, name)
      if at == 0 {
        fail line.refusal("{name} is where trucks work, so its bays can't be priced")
      }

      if stations[at].bays is :unlimited { fail line.refusal("{name} already has unlimited bays") }
      prices.bays[at] = price
    }
  }

  if named.is_empty() { return none }
  check_mixes(prices)
  prices
}

fn check_mixes(prices: Prices) {
  count = pricing.mix_count(prices)
  if count.compare(nat(max_mixes)) > 0 {
    allowed = count.decimal().with_commas()
    message = "the limits allow {allowed} mixes, which is more than {max_mixes.with_commas()}"
    fail Refusal { line: none, message }
  }

  if pricing.highest_cost(prices) is none {
    most = Money.units(Int.max_value()).text().with_commas()
    fail Refusal { line: none, message: "the dearest mix would cost more than {most}" }
  }
}

fn read_price(line: Line) -> (Text, Price) {
  [name, amount, "up", "to", limit, ..] = line.values else fail line.malformed()
  setup: Money = match line.values[5..] {
    [] => 0
    ["setup", once] => line.cost(once)
    else => fail line.malformed()
  }

  (name, Price { unit: line.cost(amount), setup, limit: line.count(limit, most: max_limit) })
}

fn read_budget(lines: [Line]) -> Money? {
  line = try optional_line(lines, :budget)
  [amount] = line.values else fail line.malformed()
  line.cost(amount)
}

fn Line.position(self, stations: [Station], name: Str) -> Size {
  stations.find_where(station => station.name == name)
    else fail @refusal("no station is named {name}")
}

// Counts fit in 32 bits so that their sums can't overflow. No computer could weigh a larger fleet.
fn Line.count(self, word: Str, most: Size = u32.max_value()) -> Count {
  if word.parse_digits(10) is some(count) and 1 <= count <= most { return count }
  if word.starts_with("+") {
    fail @refusal("a count is digits alone, so there's a `+` too many")
  }

  fail @refusal("`{word}` isn't a whole number from 1 to {most}")
}

// `Money.read` alone would take a sign, an exponent, and 290.000 for 290.
fn Line.cost(self, word: Str) -> Money {
  decimals = word.cut('.').1 else ""
  is_plain = decimals.size <= 2 and word.bytes.all(byte => byte.is_digit() or byte == '.')
  if is_plain and Money.read(word) is some(cost) { return cost }
  fail @refusal("`{word}` isn't a cost, such as 60000 or 1250.50")
}

fn Line.bays(self, word: Str) -> Bays {
  if word == "unlimited" { :unlimited } else { :limited(@count(word)) }
}

fn Line.share(self, word: Str) -> Ratio {
  share = if word.strip_suffix("%") is some(digits) {
    ratio.parse(digits).map(percent => percent.div(Ratio(100)))
  } else {
    ratio.parse(word)
  }

  if share is some(valid) and not Ratio(1).is_below(valid) { return valid }
  fail @refusal("`{word}` isn't a share from 0 to 1, such as 25%, 0.25 or 1/4")
}

fn Line.minutes(self, word: Str) -> Ratio {
  for unit in TimeUnit.all {
    digits = word.strip_suffix(unit.name) else continue
    if ratio.parse(digits) is some(amount) and not amount.is_zero() {
      return amount.mul(Ratio(unit.minutes))
    }
  }

  fail @refusal("`{word}` isn't a time above zero, such as 45min, 1.5h or 30d")
}
