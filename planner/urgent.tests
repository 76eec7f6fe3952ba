fn urgent_of(indexes: [Size]) -> Urgent {
  var urgent = Urgent()
  for index in indexes { urgent.push(index) }
  urgent
}

test "only an urgent item whose needs were put is found" {
  var urgent = urgent_of([3, 7])
  for ordinary in [0, 5, 9] { urgent.put(ordinary, 1, 1) }
  expect urgent.earliest() is none and urgent.best_for(100) is none

  urgent.put(7, 50, 50)
  urgent.remove(5)
  expect urgent.earliest() == 7
  urgent.remove(7)
  expect urgent.earliest() is none and urgent.best_for(100) is none
}

test "an item that can finish comes before an earlier one that can be split" {
  var urgent = urgent_of([3, 7])
  urgent.put(3, 80, 10)
  urgent.put(7, 50, 50)
  urgent.push(8)
  expect urgent.earliest() == 3
  expect [80, 50, 10].map(room => urgent.best_for(room)) == [3, 7, 3] and urgent.best_for(9) is none
}
