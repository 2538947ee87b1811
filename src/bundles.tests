test "items come back in order, on both sides of a bundle's end" {
  numbers = List.filled_by(each(0, 255, 256, 257, 600), i => i)
  var kept = new<Int>()
  for number in numbers { kept.push(number) }
  expect kept.count() == numbers.size and kept.list() == numbers
  for index in 0..900 { expect kept.get(index) == numbers.get(index) }
}
