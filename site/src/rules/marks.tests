// With the greatest lift and the lowest release, parachutes of 1 to 4 m² take 148, 179, 210 and 241
// seconds.
fn hops(parachutes: [Parachute]) -> List<Settings> {
  parachutes.map(parachute => Settings { lift: 9, release: 2, parachute })
}

test "a limit is the strictest that half of the ways meet, and just half is enough" {
  expect mark_for(:fragile, hops([4, 1, 3, 2])) == :fragile(3)
  expect mark_for(:fragile, hops([9, 1, 2])) == :fragile(2)
  expect mark_for(:fragile, hops([1, 9, 1, 1])) == :fragile(1)
  expect mark_for(:urgent, hops([4, 1, 3, 2])) == :urgent(3)
  expect mark_for(:urgent, hops([4, 1, 3])) == :urgent(4)
  expect mark_for(:urgent, hops([4])) == :urgent(5)
}

test "a mark is met at its limit, and not a notch or a second beyond" {
  expect hops([5, 6, 7]).map(it => harm(:fragile(6), it)) == [some(:broken), none, none]

  on_the_dot = Settings { release: 3, lift: 3, parachute: 7 }
  expect on_the_dot.seconds() == 600 and harm(:urgent(10), on_the_dot) is none
  a_second_over = Settings { release: 4, lift: 5, parachute: 8 }
  expect a_second_over.seconds() == 781 and harm(:urgent(13), a_second_over) == :late
}
