// Shares out one station's airings among the spots that were ordered from it.

import graph { Network }
import ./campaign { Cents }
import ./pairing_check

// Some spots to fill, and the indexes of the airings that would do.
pub data Demand { spots: Size, rate: Cents, candidates: List<Size> }

// Returns the index of the demand that holds each airing, if any does. Each demand gets as many
// airings as it can without costing an earlier one any. Of the pairings that do that, this is one
// that pays the most, so no credit is requested just because two airings were paired crosswise.
pub fn pair(demands: [Demand], billed: [Cents]) -> List<Size?> {
  claim result.size == billed.size
  claim pairing_check.is_allowed(demands, result) and pairing_check.is_best(demands, result)
  claim pairing_check.is_in_turn(demands, result) and pairing_check.has_no_way_out(demands, result)

  holders = search(demands, billed)
  if not pairing_check.check(demands, holders) { panic("the pairing failed its check") }
  holders
}

fn search(demands: [Demand], billed: [Cents]) -> List<Size?> {
  claim result.size == billed.size

  // The sets of spots that can be filled together form a matroid, so the set with the least total
  // rank is also the best for each rank in turn.
  by_rank =
    cheapest_pairing(demands, demands.map(d => u32(d.spots)), billed.size, (rank, _) => u32(rank))
  var filled = List.filled(demands.size, u32(0))
  for holder in by_rank {
    if holder is some(rank) { filled[rank] += 1 }
  }

  // With those counts fixed, leave as little of the rates unpaid as possible.
  cheapest_pairing(demands, filled, billed.size, (rank, airing) => {
    u32(max(demands[rank].rate - billed[airing], 0))
  })
}

type Edge { from: Int, to: Int, capacity: u32 = 1, cost: u32 = 0 }

// Pairs as many airings as the limits allow, at the least cost. It's a flow from a source, through
// the demands and then the airings, to a sink. An airing's node has the airing's own index.
fn cheapest_pairing(
  demands: [Demand],
  limits: [u32],
  airing_count: Size,
  cost_of: fn(Size, Size) -> u32,
) -> List<Size?> {
  source = airing_count + demands.size
  sink = source + 1
  var edges = List.filled_by(airing_count, airing => Edge { from: airing, to: sink })
  for rank, demand in demands {
    node = airing_count + rank
    edges.push(Edge { from: source, to: node, capacity: limits[rank] })
    for airing in demand.candidates {
      edges.push(Edge { from: node, to: airing, cost: cost_of(rank, airing) })
    }
  }

  network = Network.from_edges(sink + 1, edges.map(edge => (edge.from, edge.to)))
    else panic("a station has over a billion ways to pair an airing with an order")
  capacities = edges.map(edge => edge.capacity)
  flow = network.min_cost_flow(source, sink, capacities, edges.map(edge => edge.cost), airing_count)

  var holders: List<Size?> = List.filled(airing_count, none)
  for index, edge in edges {
    if edge.to < airing_count and flow.edge_flows[index] > 0 {
      holders[edge.to] = edge.from - airing_count
    }
  }

  holders
}
