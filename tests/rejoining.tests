import framefill { Format, Item, pack }
import ./helpers { frames_of, queue_of, sketch, splittable, urgent, usual, waiting, whole }

const lenient = Format { ..usual, min_fragment: 5 }

test "an item stays whole if splitting it would gain nothing" {
  expect sketch(pack(lenient, [splittable(50), splittable(50)])) == "0:0..50 | 1:0..50"
}

test "a split that saves a frame is kept" {
  expect sketch(pack(lenient, [splittable(50), splittable(50), splittable(50)]))
    == "0:0..50 1:0..30 | 1:30..50 2:0..50"
}

test "undoing one split makes room to undo the one before" {
  expect sketch(pack(lenient, [splittable(70), splittable(70), splittable(70)]))
    == "0:0..70 | 1:0..70 | 2:0..70"
}

test "padding counts when fragments are joined" {
  aligned = Format { ..lenient, alignment: 8 }
  expect sketch(pack(aligned, [splittable(46), splittable(46), splittable(30)]))
    == "0:0..46 | 1:0..46 2:0..30"
  expect sketch(pack(aligned, [splittable(46), splittable(47), splittable(30)]))
    == "0:0..46 1:0..30 | 1:30..47 2:0..30"
}

test "a split is kept if the next fragment's frame has no room, even though it saves no frame" {
  items = [whole(50), splittable(50), whole(40), whole(40)]
  expect frames_of(usual, items) == "0:0..50@0 1:0..30@60 | 1:30..50@0 2:0..40@30 | 3:0..40@0"
}

test "a split is undone even if a frame lies between its fragments" {
  items = [whole(50, 1), whole(80, 1), splittable(60, 2)]
  expect frames_of(usual, items) == "0:0..50@0 | 1:0..80@0 | 2:0..60@0"
}

test "the room that an undone split frees stays empty" {
  expect frames_of(usual, [urgent(whole(50, 1)), urgent(splittable(90, 2)), whole(25, 3)])
    == "0:0..50@0 | 1:0..90@0 | 2:0..25@0"

  var queue = queue_of(usual, [splittable(90, 1), whole(25, 2)])
  batch = queue.take(1, used: 60)
  expect not batch.is_topped_up and sketch(batch.plan) == "0:0..90" and waiting(queue) == (1, 25)
}
