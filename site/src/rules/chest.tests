import ./sample { cloth_of, sample_attempts }

test "a full chest gives up its oldest cloth" {
  var chest = Chest {}, attempts = sample_attempts()
  for number in 1..=13 {
    attempts[0].answer = List.filled(number, :red)
    chest.cloth = cloth_of(attempts)
    chest.start_cloth()
  }

  numbers = chest.finished.map(cloth => Int(cloth.strips[0].answer.size))
  expect numbers == [13, 12, 11, 10, 9, 8, 7, 6, 5, 4, 3, 2]
}
