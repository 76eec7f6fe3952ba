test "a gap goes to the earliest item that can finish, or else the earliest that can be split" {
  var chooser = Chooser(3)
  chooser.put(0, 80, 10)
  chooser.put(1, 50, 50)
  chooser.put(2, 40, 5)
  expect [80, 50, 40, 10, 5].map(room => chooser.best_for(room)) == [0, 1, 2, 0, 2]
  expect chooser.best_for(4) is none and chooser.fits(0, 10) and not chooser.fits(0, 9)
}

test "a removed item is never chosen, whole or split" {
  var chooser = Chooser(1)
  chooser.put(0, 20, 10)
  chooser.grow()
  chooser.put(1, 80, 30)
  expect chooser.earliest() == 0

  chooser.remove(0)
  expect chooser.earliest() == 1 and chooser.best_for(20) is none
}
