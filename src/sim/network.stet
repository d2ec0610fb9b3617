// A network that delays, reorders, loses and duplicates messages, and that can be split.
import random
import /src/node/protocol { NodeName }

pub type Percent = Int where 0 <= it <= 100

pub data Conditions {
  min_latency: Duration = 2ms,
  max_latency: Duration = 2ms,
  loss: Percent = 0,
  duplicates: Percent = 0,
} where 0s <= min_latency <= max_latency

pub type Network { conditions: Conditions, rng: random.Rng, splits: List<Set<NodeName>> }

pub fn Network.new(conditions: Conditions, seed: Int) -> Network {
  Network { conditions, rng: random.new(seed), splits: [] }
}

// Cuts the group off from the other nodes. Earlier splits stay in force.
pub fn Network.split(edit self, group: [NodeName]) { @splits.push(Set.of(group)) }

pub fn Network.heal(edit self) { @splits.clear() }

pub fn Network.connects(self, from: NodeName, to: NodeName) -> Bool {
  @splits.all(group => group.has(from) == group.has(to))
}

// Returns the delay of each copy of a message that gets through.
pub fn Network.transmit(edit self, from: NodeName, to: NodeName) -> List<Duration> {
  if from == to { return [0s] }
  if not @connects(from, to) or @rng.below(100) < @conditions.loss { return [] }

  var delays: List<Duration> = [@latency()]
  if @rng.below(100) < @conditions.duplicates { delays.push(@latency()) }
  delays
}

fn Network.latency(edit self) -> Duration {
  Duration.from_ms(@rng.between(@conditions.min_latency.ms(), @conditions.max_latency.ms()))
}
