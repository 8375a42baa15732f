import ./sample { cloth_of, sample_attempts, sample_cloth, saved_chest }

test "a full chest gives up its oldest cloth" {
  var chest = Chest {}, attempts = sample_attempts()
  for number in 1..=13 {
    attempts[0].answer = List.filled(number, :red)
    chest.cloth = cloth_of(:nine, attempts)
    expect chest.start_cloth(copy chest.cloth)
  }

  numbers = chest.finished.map(cloth => Int(cloth.strips[0].answer.size))
  expect numbers == [13, 12, 11, 10, 9, 8, 7, 6, 5, 4, 3, 2]
}

fn can_read_shelf(cloths: List<Cloth>) -> Bool {
  json.try_decode<Chest>(saved_chest(Cloth(:steady), shelf: cloths)) is not none
}

test "a saved shelf is read only if all its cloths are finished" {
  whole = sample_cloth(:nine, 9)
  count = each(0, 8, 9)
  expect can_read_shelf([whole, sample_cloth(:nine, count)]) == (count == 9)
}

test "a saved shelf is read only if it has at most twelve cloths" {
  whole = sample_cloth(:nine, 9)
  expect can_read_shelf(List.filled(12, whole))
  expect not can_read_shelf(List.filled(13, whole))
}

test "a paired cloth is finished at eight strips, and is shelved beside cloths of nine" {
  count = each(7, 8)
  expect can_read_shelf([sample_cloth(:nine, 9), sample_cloth(:paired, count)]) == (count == 8)
}

test "the kind carries over, whether the last cloth is shelved or discarded" {
  var chest = Chest { cloth: sample_cloth(:paired, each(3, 8)) }
  expect chest.start_cloth(copy chest.cloth)
  expect chest.cloth == Cloth(:steady, kind: :paired)
}
