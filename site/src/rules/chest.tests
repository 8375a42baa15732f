import ./sample { chest_of, cloth_of, exact_pairs, sample_attempts }

test "a full chest gives up its oldest cloth" {
  var chest = Chest {}, attempts = sample_attempts()
  for number in 1..=13 {
    attempts[0].answer = List.filled(number, :red)
    chest.cloth = cloth_of(attempts)
    expect chest.start_cloth(copy chest.cloth)
  }

  numbers = chest.finished.map(cloth => Int(cloth.strips[0].answer.size))
  expect numbers == [13, 12, 11, 10, 9, 8, 7, 6, 5, 4, 3, 2]
}

fn can_read_shelf(cloths: List<Cloth>) -> Bool {
  json.try_decode<Chest>(`{"finished":` + json.encode(cloths) + "}") is not none
}

test "a saved shelf is read only if all its cloths are finished" {
  whole = cloth_of(sample_attempts())
  count = each(0, 8, 9)
  expect can_read_shelf([whole, cloth_of(sample_attempts()[..count])]) == (count == 9)
}

test "a saved shelf is read only if it has at most twelve cloths" {
  whole = cloth_of(sample_attempts())
  expect can_read_shelf(List.filled(12, whole))
  expect not can_read_shelf(List.filled(13, whole))
}

test "a paired cloth is finished at eight strips, and is shelved beside cloths of nine" {
  count = each(7, 8)
  expect can_read_shelf([cloth_of(sample_attempts()), cloth_of(exact_pairs()[..count])])
    == (count == 8)
}

test "the kind carries over, whether the last cloth is shelved or discarded" {
  var chest = chest_of([exact_pairs()[..each(3, 8)]])
  expect chest.start_cloth(copy chest.cloth)
  expect chest.cloth == Cloth(:steady, kind: :paired)
}
