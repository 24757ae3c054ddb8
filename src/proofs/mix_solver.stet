// Why the solver's order of convolving has each of the network's stations once.
part of mix_solver

proof fn order_permutes(order: [Int], network: [Station], stations: [Station]) {
  require is_order(order, network.size), stations.size == order.size
  require every at in 0..order.size { network.get(order[at]) == stations[at] }
  claim is_permutation(stations[1..], network[1..])

  positions = order[1..]
  prove stations[1..] == positions.map(at => network.get(at) else network[0])
  prove network[1..] == range_list(1, network.size).map(at => network.get(at) else network[0])
}
