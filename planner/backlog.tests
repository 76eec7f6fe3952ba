import ../tests/helpers { usual, whole }

// Tests don't keep what only proofs can read.
spec fn any_past() -> Past { Past { format: usual, items: [], accepted: [], drafts: [] } }

fn Backlog.add_item(edit self, number: Size, item: Item) {
  @add(Cutter(number, item, Limits.of(usual)), item.is_urgent, proof_only(any_past()))
}

fn Backlog.send_frame(edit self) {
  _ = @take(usual, proof_only(any_past()), 1, none, false)
  @trim(proof_only(any_past()))
}

test "a backlog lets go of the items that pass an old one by" {
  var backlog = Backlog()

  // Each frame gets one of its blocks, and has room for a short item too.
  backlog.add_item(0, Item { size: 1 << 40, splits: :multiples_of(60) })
  for number in 1..1000 {
    backlog.add_item(number, whole(20, number))
    backlog.send_frame()
    expect backlog.unfinished() == 1 and backlog.cutters.size <= 2
  }
}

test "a backlog shrinks as a burst is sent" {
  var backlog = Backlog()
  for number in 0..1000 { backlog.add_item(number, whole(90, number)) }

  for left in reverse 0..1000 {
    backlog.send_frame()
    expect backlog.unfinished() == left and backlog.cutters.size <= 2 * left
  }
}
