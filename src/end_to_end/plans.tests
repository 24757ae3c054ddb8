// The plans that the end-to-end tests share, each followed by the parts of its report that recur.

// The chances of 0, 1 and 2 trucks in the shop are as 100 to 10 to 1.
pub const one_spare = """
  fleet 2
  promise 1 on road
  target 99.9%
  station road bays 1 time 10d
  station shop bays 1 time 24h
  route road -> shop 1
  route shop -> road 1

  """

pub const one_spare_report = """
  Promise: 1 on road, from a fleet of 2
  Chance of falling short: 0.9010%
  Availability: 99.0990%, which misses the target of 99.9%

  Station  Bays  Expected trucks  Bays busy
  road        1            1.892      99.1%
  shop        1            0.108       9.9%
  Total                    2.000

  Bottleneck: shop

  No listed option meets the target

  """

// Each further truck in the shop is half as likely.
pub const one_truck = """
  fleet 1
  promise 1 on road
  target 90%
  station road bays 1 time 2d
  station shop bays 1 time 1d
  route road -> shop 100%
  route shop -> road 100%

  """

// The depot of examples/depot.plan, without a target.
pub const depot = """
  fleet 24
  promise 20 on road
  station road bays 20 time 14d
  station inspection bays 1 time 4h
  station workshop bays 2 time 2.5d
  station wash bays 1 time 90min
  route road -> inspection 100%
  route inspection -> workshop 40%
  route inspection -> wash 60%
  route workshop -> inspection 10%
  route workshop -> wash 90%
  route wash -> road 100%

  """

pub const depot_options = """
  option cost 170000 trucks +2
  option cost 425000 trucks +5
  option cost 120000 workshop +1
  option cost 205000 trucks +1 workshop +1
  option cost 290000 trucks +2 workshop +1
  option cost 325000 trucks +1 workshop +2

  """

pub const depot_prices = """
  price trucks 85000 up to 10
  price workshop 120000 up to 3 setup 40000

  """

pub const depot_stations = """
  Station     Bays  Expected trucks  Bays busy
  road          20           20.942      96.9%
  inspection     1            0.314      24.0%
  workshop       2            2.649      72.1%
  wash           1            0.095       8.7%
  Total                      24.000

  Bottleneck: workshop

  """

pub const depot_at_95 = """
  Promise: 20 on road, from a fleet of 24
  Chance of falling short: 24.2450%
  Availability: 75.7550%, which misses the target of 95%

  {depot_stations}
  """

// The shop and the wash are alike, so their bays tie. There's no target.
pub const twins = """
  fleet 3
  promise 2 on road
  station road bays 2 time 4d
  station shop bays 1 time 1d
  station wash bays 1 time 1d
  route road -> shop 100%
  route shop -> wash 100%
  route wash -> road 100%

  """

pub const twin_stations = """
  Station  Bays  Expected trucks  Bays busy
  road        2            1.917      79.2%
  shop        1            0.542      39.6%
  wash        1            0.541      39.6%
  Total                    3.000

  Bottleneck: shop, wash (tied)

  """
