// Exact averages for a random walk that ends (an absorbing Markov chain).
//
// With P as the matrix of chances, this factors I - P by Gaussian elimination on sparse rows. Only
// a row that leads backward needs any elimination, and on a race board most don't.

pub data Link { to: Int, weight: F64 }

// The chances of each next state, and of ending the walk instead. They add up to 1.
pub data State { links: List<Link> = [], ends: F64 = 1.0 }

// A row of both factors. The signs are left out, so that every number is positive.
type Row { lower: List<Link>, upper: List<Link>, pivot: F64, ends: F64 }

pub type Walk { rows: List<Row> }

// The walk has to be able to end from every state. If that's too unlikely for a float to hold, the
// answers aren't finite.
pub fn Walk.new(states: [State]) -> Walk {
  var rows = List<Row>(), weights = List.filled(states.size, 0.0)
  for at, state in states {
    var first = at, last = at, ends = state.ends
    for link in state.links {
      weights[link.to] += link.weight
      first = min(first, link.to)
      last = max(last, link.to)
    }

    var lower = List<Link>()
    for earlier in first..at {
      weight = replace(edit weights[earlier], 0.0)
      if weight == 0.0 { continue }
      factor = weight / rows[earlier].pivot
      lower.push(Link { to: earlier, weight: factor })
      ends += factor * rows[earlier].ends
      for link in rows[earlier].upper {
        weights[link.to] += factor * link.weight
        last = max(last, link.to)
      }
    }

    // The pivot is the sum of the ways out. Subtracting the chance of coming back from 1 would lose
    // every digit on a board that's nearly a trap.
    var upper = List<Link>(), pivot = ends
    weights[at] = 0.0
    for later in at + 1..last + 1 {
      weight = replace(edit weights[later], 0.0)
      if weight == 0.0 { continue }
      upper.push(Link { to: later, weight })
      pivot += weight
    }

    rows.push(Row { lower, upper, pivot, ends })
  }

  Walk { rows }
}

// The average number of visits to each state, given the chance of beginning in each.
pub fn Walk.visits(self, take beginnings: List<F64>) -> List<F64> {
  require beginnings.size == @rows.size

  var visits = beginnings
  for at, row in @rows {
    visits[at] /= row.pivot
    for link in row.upper { visits[link.to] += visits[at] * link.weight }
  }

  for at, row in reverse @rows {
    for link in row.lower { visits[link.to] += visits[at] * link.weight }
  }

  visits
}

// The average cost of the rest of the walk from each state, given the cost of one visit to each.
pub fn Walk.totals(self, take costs: List<F64>) -> List<F64> {
  require costs.size == @rows.size

  var totals = costs
  for at, row in @rows {
    for link in row.lower { totals[at] += link.weight * totals[link.to] }
  }

  for at, row in reverse @rows {
    for link in row.upper { totals[at] += link.weight * totals[link.to] }
    totals[at] /= row.pivot
  }

  totals
}
