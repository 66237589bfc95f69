test "ties stay in the order first tried, however often each is tried again" (stones: List<u8>) {
  var tries = Tries(), firsts = List<Int>()
  for drawn in stones {
    stone = Int(drawn % 12)
    offer = Substitution { waller: :derek, stone, change: :flip }
    tries.add(Try { offer, gain: stone % 3 - 1, winner: none })
    if not firsts.has(stone) { firsts.push(stone) }
  }

  expect tries.ranked().map(attempt => attempt.offer.stone)
    == [2, 1, 0].flat_map(rest => firsts.filter(stone => stone % 3 == rest))
}
