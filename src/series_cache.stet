// Shares the convolution among networks that begin with the same stations.
//
// Each network has its own unit of load. So a series is kept in the largest unit that its own
// stations allow, and converted to the unit of each network that uses it.
import big { Nat }
import ./convolution { Count, Station, Tally, is_series, weighed }
import ./ratio { nat }

// One series of a thousand trucks takes megabytes, and a search may come across thousands.
const default_room = 256 * 1024 * 1024

data Question { stations: List<Station>, fleet: Count, tally: Tally }

spec fn answers(series: [Nat], question: Question) -> Bool {
  series.size == question.fleet + 1
    and is_series(series, question.stations, question.stations.size - 1, question.tally)
}

// All the networks are expected to begin with the same `fixed` stations, whose series is always
// kept. Longer ones are kept while there's `room`, which is in bytes. Neither changes any answer.
pub type SeriesCache {
  fixed: Count,
  room: Int,
  asked: Set<Question> = Set(),
  kept: Map<Question, List<Nat>> = Map(),
}
  claim every question, series in @kept { answers(series, question) }

pub fn SeriesCache.new(fixed: Count, room: Size = default_room) -> SeriesCache {
  SeriesCache { fixed, room }
}

// The tally over all the stations, for each fleet from `first` to `fleet`.
pub fn SeriesCache.weigh(
  edit self,
  stations: [Station],
  first: Size,
  fleet: Count,
  tally: Tally,
) -> List<Nat> {
  require stations.size > 0, first <= fleet, tally.is_about_road()
  claim result.size == fleet + 1 - first
  claim every at in 0..result.size {
    result[at].value() == weighed(stations, stations.size - 1, first + at, tally)
  }

  if stations.size <= @fixed {
    var series = convolution.weigh(stations, fleet, tally)
    return series.split_off(first)
  }

  earlier = @recall(stations[..stations.size - 1], fleet, tally)
  convolution.weigh_last(earlier, stations, first, tally)
}

// The whole series of the stations that a network begins with.
fn SeriesCache.recall(edit self, stations: [Station], fleet: Count, tally: Tally) -> List<Nat> {
  require stations.size > 0, tally.is_about_road()
  claim result.size == fleet + 1
  claim is_series(result, stations, stations.size - 1, tally)

  unit = common_unit(stations)
  if not is_worth_converting(stations, fleet, unit) {
    return convolution.weigh(stations, fleet, tally)
  }

  question = Question { stations: in_units_of(unit, stations), fleet, tally }
  prove every n in 0..fleet + 1 {
    weighed(stations, stations.size - 1, n, tally)
      == weighed(question.stations, stations.size - 1, n, tally) * big.power(unit.value(), n)
  } by {
    convolution.loads_multiply(
      question.stations,
      stations,
      stations.size - 1,
      n,
      tally,
      unit.value(),
    )
  }

  if @kept.get(question) is some(series) { return converted(series, unit) }

  // Keeping a series takes time too, so most aren't kept until they're wanted again.
  if stations.size > @fixed and (@room <= 0 or @asked.add(question)) {
    return @weigh(stations, 0, fleet, tally)
  }

  series = @weigh(question.stations, 0, fleet, tally)
  answer = converted(series, unit)
  @room -= series.sum(item => item.bit_length()) / 8
  @kept[question] = series
  answer
}

fn common_unit(stations: [Station]) -> Nat {
  var unit = Nat.zero()
  for station in stations { unit = unit.gcd(station.load) }

  unit
}

fn in_units_of(unit: Nat, stations: [Station]) -> List<Station> {
  stations.map(station => Station { bays: station.bays, load: ratio.quotient(station.load, unit) })
}

// The series as it is when every load is `unit` times as large.
fn converted(series: [Nat], unit: Nat) -> List<Nat> {
  claim result.size == series.size
  claim every n in 0..series.size {
    result[n].value() == series[n].value() * big.power(unit.value(), n)
  }

  var items = List<Nat>(), scale = nat(1)
  for n, item in series {
    invariant items.size == n and scale.value() == big.power(unit.value(), n)

    items.push(item.mul(scale))
    scale = scale.mul(unit)
  }

  items
}

// Converting goes over an item once for each word of its scale, and weighing about twice for each
// station and each bay off the road. So a large fleet with few bays is quicker to weigh afresh.
fn is_worth_converting(stations: [Station], fleet: Count, unit: Nat) -> Bool {
  scale_words = (unit.bit_length() - 1) * fleet / 64
  scale_words <= 2 * (stations.size + stations[1..].sum(station => station.bays))
}
