// What the fleet planner tells us.
import ./convolution { Count }
import ./ratio { Ratio }
import ./routing { Routing }

pub type Bays = limited(Count) | unlimited

// `minutes` is the average service time.
pub data Station { name: Text, bays: Bays, minutes: Ratio } where not minutes.is_zero()

// The first station is the road, where `promise` trucks should be for at least the `target` share
// of the time.
pub data Plan {
  fleet: Count,
  promise: Count,
  target: Ratio,
  stations: List<Station>,
  routing: Routing,
} where stations.size > 0, routing.shares.size == stations.size
