import ./tests/helpers { numbers, withdrawal }

fn numbers_taken(received: [Sequence], checkpoint: Checkpoint) -> List<Int> {
  numbers(unbroken_run(received.map(n => withdrawal(n)), checkpoint))
}

test numbers_taken {
  [], 0              => []
  [1, 2, 3], 0       => [1, 2, 3]
  [3, 1, 2], 0       => [1, 2, 3]
  [1, 1, 2, 1, 2], 0 => [1, 2]
  [1, 2, 4, 5], 0    => [1, 2]
  [2, 3], 0          => []
  [1, 2, 3, 4], 2    => [3, 4]
  [1, 2], 5          => []
}

test "a number that came with two different records ends the run" {
  received = [withdrawal(1), withdrawal(2), withdrawal(2, "quay"), withdrawal(2), withdrawal(3)]
  expect unbroken_run(received, 0) == [withdrawal(1)]
}

test "a dispute over a record that's already applied holds nothing up" {
  expect unbroken_run([withdrawal(1), withdrawal(1, "quay"), withdrawal(2)], 1) == [withdrawal(2)]
}

test "the largest number ends the run" {
  largest = Int.max_value()
  expect numbers_taken([largest, 1], largest - 1) == [largest]
  expect numbers_taken([largest, 1], largest).is_empty()
}
