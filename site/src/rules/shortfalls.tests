import ./helpers { line, position, ticket_of }

fn call_at_100() -> Ticket { ticket_of([position(1, :call, 100_00, 5_95, 6_15)]) }

test "the widest gap can be at a turn between two strikes" {
  dented = Work { ..work.first(), drawn: line(0, [(100, 0), (102, -300), (105, 500)], 100) }
  expect widest_gap(call_at_100(), dented) == Gap { price: 102_00, amount: 500_00 }
}

test "of gaps that are equally wide, the one at the lowest price is given" {
  wavy = line(0, [(80, 0), (85, 70), (90, -70), (95, 0), (100, 0)], 100)
  expect widest_gap(call_at_100(), Work { ..work.first(), drawn: wavy })
    == Gap { price: 85_00, amount: -70_00 }
}

test "an end drifts from the last turn, if that's past the strikes" {
  entered = Work { ..work.first(), drawn: line(20, [(60, 0), (100, 0), (150, 5_000)], 130) }
  expect drift(call_at_100(), entered, :left) == Drift { edge: 60_00, change: 20_00, run: 1 }
  expect drift(call_at_100(), entered, :right) == Drift { edge: 150_00, change: -30_00, run: 1 }
}
