fn set_of(numbers: [Size]) -> NumberSet {
  var set = NumberSet.new()
  for number in numbers { set.add(number) }
  set
}

test "a union has the numbers of both sets, and no others" (ours: List<u8>, theirs: List<u8>) {
  var set = set_of(ours.map(n => Size(n)))
  set.add_all(set_of(theirs.map(n => Size(n))))
  for n in 0..256 { expect set.has(n) == (ours.has(u8(n)) or theirs.has(u8(n))) }
}

test "a great number takes one word" {
  set = set_of([1 << 50])
  expect set.has(1 << 50) and not set.has(0) and set.words.size == 1
}
