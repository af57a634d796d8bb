// Tosses a coin until it gives this many heads in a row. A state is the length of the run so far.
fn heads_in_a_row(count: Int) -> Walk {
  Walk.new(List.filled_by(count, run => {
    tails = Link { to: 0, weight: 0.5 }
    if run == count - 1 {
      State { links: [tails], ends: 0.5 }
    } else {
      State { links: [tails, Link { to: run + 1, weight: 0.5 }], ends: 0.0 }
    }
  }))
}

test "three heads in a row take 14 tosses" {
  expect heads_in_a_row(3).totals([1.0, 1.0, 1.0]) == [14.0, 12.0, 8.0]
  expect heads_in_a_row(3).visits([1.0, 0.0, 0.0]) == [8.0, 4.0, 2.0]
}

test "a walk that almost never ends keeps its precision" {
  tosses = heads_in_a_row(200).totals(List.filled(200, 1.0))[0]
  expect (tosses / 2.0.powi(201) - 1.0).abs() < 1e-12
}

test "a walk that's too long for a float has no finite answer" {
  expect not heads_in_a_row(1100).totals(List.filled(1100, 1.0))[0].is_finite()
}
