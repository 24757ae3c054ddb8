import ./ratio

// Each text is the shares that leave one station.
fn route(rows: [Str]) -> Routing {
  Routing(rows.map(row => row.words().map(word => ratio.parse(word) else panic("it's a number"))))
}

fn visits_of(rows: [Str]) -> Text {
  route(rows).visits.map(visits => visits.fraction_text()).join(" ")
}

test "counts visits, with rework and loops" {
  expect visits_of(["1"]) == "1"
  expect visits_of(["0 1 0", "0.6 0 0.4", "1 0 0"]) == "1 1 2/5"
  expect visits_of(["0 1", "3/4 1/4"]) == "1 4/3"
  expect visits_of(["0 1 0", "2/3 0 1/3", "0 1 0"]) == "1 3/2 1/2"
}

test "shares have to total exactly one" {
  expect route(["1/3 1/3 1/3", "0.1 0.2 0.7", "1 0 0"]) succeeds
  row = each("0 0 0", "0.33 0.33 0.33", "0.5 0.5 0.00000000000000000000001", "1 1 0")
  expect route(["0 1/2 1/2", row, "1 0 0"]) fails :bad_total(1, _)
}

test "refuses a station that trucks can't reach, or can't come back from" {
  expect route(["0 1 0", "1 0 0", "1 0 0"]) fails :no_way(0, 2)
  expect route(["0 1 0", "0 0 1", "0 1 0"]) fails :no_way(1, 0)
}

test "of all the ways to link four stations, just those that strand no truck are accepted" {
  for pattern in 0..1 << 12 {
    // Each station also sends trucks to itself, so that its shares can total one.
    var links = List.filled(4, List.filled(4, 1)), bits = pattern
    for from in 0..4 {
      for to in 0..4 {
        if from == to { continue }
        links[from][to] = bits % 2
        bits /= 2
      }
    }

    shares = links.map(row => row.map(link => Ratio(link, row.sum())))
    leads = closure(links)
    _ = Routing(shares) catch fault {
      expect fault is :no_way(from, to) and not leads[from][to]
      continue
    }

    expect leads.all(row => not row.has(false))
  }
}

// Whether any chain of links leads from one station to another, by Warshall's method.
fn closure(links: [List<Int>]) -> List<List<Bool>> {
  var leads = links.map(row => row.map(link => link > 0))
  for via in 0..links.size {
    for from in 0..links.size {
      for to in 0..links.size {
        if leads[from][via] and leads[via][to] { leads[from][to] = true }
      }
    }
  }

  leads
}

test "the balance check rejects wrong visits" {
  routing = route(["0 1", "3/4 1/4"])
  expect is_balanced([Ratio(3), Ratio(4)], routing.shares)
  expect not is_balanced([Ratio(1), Ratio(1)], routing.shares)
}

type Parts = Int where 0 <= it <= 3

test "whatever routing is accepted has balanced visits to every station" (table: [[Parts; 4]; 4]) {
  shares = table.map(row => row.map(parts => Ratio(parts, max(row.sum(), 1))))
  routing = Routing(shares) catch fault {
    expect (fault is :bad_total(_, _)) == table.any(row => row.sum() == 0)
    return
  }

  visits = routing.visits
  expect visits.size == 4 and not visits.any(count => count.is_zero())
  expect is_balanced(visits, routing.shares)
}
