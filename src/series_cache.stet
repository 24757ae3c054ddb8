// Shares the convolution among networks that begin with the same stations.
//
// Each network has its own unit of load. So a series is kept in the largest unit that its own
// stations allow, and converted to the unit of each network that uses it.
part proofs/series_cache

import big { Nat }
import ./convolution { Count, Station, Tally, is_series, weighed }
import ./ratio { nat }

// One series of a thousand trucks takes megabytes, and a search may come across thousands.
const default_room = 256 * 1024 * 1024

data Question { stations: List<Station>, largest_fleet: Count, tally: Tally }

spec fn answers(series: [Nat], question: Question) -> Bool {
  series.size == question.largest_fleet + 1
    and is_series(series, question.stations, question.stations.size - 1, question.tally)
}

// All the networks are expected to begin with the same `fixed` stations, whose series is always
// kept. Longer ones are kept while there's `room`, which is in bytes. Neither changes any answer.
// `asked` has the questions that came up before, and were noted in case they come again.
pub type SeriesCache {
  fixed: Count,
  room: Int,
  asked: Set<Question> = Set(),
  kept: Map<Question, List<Nat>> = Map(),
}
  claim every question, series in @kept { answers(series, question) }

pub fn SeriesCache.new(fixed: Count, room: Size = default_room) -> SeriesCache {
  SeriesCache { fixed, room }
}

// The tally over all the stations, for each fleet from the smallest to the largest.
pub fn SeriesCache.weigh(
  edit self,
  stations: [Station],
  smallest_fleet: Size,
  largest_fleet: Count,
  tally: Tally,
) -> List<Nat> {
  require stations.size > 0, smallest_fleet <= largest_fleet, tally.is_about_road()
  claim result.size == largest_fleet + 1 - smallest_fleet
  claim every at in 0..result.size {
    result[at].value() == weighed(stations, stations.size - 1, smallest_fleet + at, tally)
  }

  if stations.size <= @fixed {
    var series = convolution.weigh(stations, largest_fleet, tally)
    return series.split_off(smallest_fleet)
  }

  earlier = @recall(stations[..stations.size - 1], largest_fleet, tally)
  convolution.weigh_last(earlier, stations, smallest_fleet, tally)
}

// The whole series of the stations that a network begins with. It's converted from one that's kept,
// where that's possible and quicker, and otherwise worked out.
fn SeriesCache.recall(
  edit self,
  stations: [Station],
  largest_fleet: Count,
  tally: Tally,
) -> List<Nat> {
  require stations.size > 0, tally.is_about_road()
  claim result.size == largest_fleet + 1
  claim is_series(result, stations, stations.size - 1, tally)

  unit = common_unit(stations)
  if not is_worth_converting(stations, largest_fleet, unit) {
    return convolution.weigh(stations, largest_fleet, tally)
  }

  question = Question { stations: in_units_of(unit, stations), largest_fleet, tally }
  proof conversion_is_exact(question, stations, unit)
  @consider(question)
  series = @kept.get(question) else return @weigh(stations, 0, largest_fleet, tally)
  converted(series, unit)
}

// Keeps the question's series if it's worth that, or else notes that it was asked.
fn SeriesCache.consider(edit self, question: Question) {
  require question.stations.size > 0, question.tally.is_about_road()

  if @kept.has(question) { return }
  if @is_worth_keeping(question) {
    series = @weigh(question.stations, 0, question.largest_fleet, question.tally)
    @room -= series.sum(item => item.bit_length()) / 8
    @kept[question] = series
  } else if @room > 0 {
    @asked.add(question)
  }
}

// Keeping a series takes time too, so only that of the fixed stations is kept before it's wanted a
// second time.
fn SeriesCache.is_worth_keeping(self, question: Question) -> Bool {
  question.stations.size <= @fixed or (@room > 0 and @asked.has(question))
}

fn common_unit(stations: [Station]) -> Nat {
  var unit = Nat.zero()
  for station in stations { unit = unit.gcd(station.load) }

  unit
}

fn in_units_of(unit: Nat, stations: [Station]) -> List<Station> {
  stations.map(station => Station { bays: station.bays, load: ratio.quotient(station.load, unit) })
}

// The series as it is when every load is `unit` times as large.
fn converted(series: [Nat], unit: Nat) -> List<Nat> {
  claim result.size == series.size
  claim every n in 0..series.size {
    result[n].value() == series[n].value() * big.power(unit.value(), n)
  }

  var items = List<Nat>(), scale = nat(1)
  for n, item in series {
    invariant items.size == n and scale.value() == big.power(unit.value(), n)

    items.push(item.mul(scale))
    scale = scale.mul(unit)
  }

  items
}

// Converting goes over an item once for each word of its scale, and weighing about twice for each
// station and each bay off the road. So a large fleet with few bays is quicker to weigh afresh.
fn is_worth_converting(stations: [Station], largest_fleet: Count, unit: Nat) -> Bool {
  scale_words = (unit.bit_length() - 1) * largest_fleet / 64
  scale_words <= 2 * (stations.size + stations[1..].sum(station => station.bays))
}
