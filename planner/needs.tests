type Slot = Int where 0 <= it < 11
type Change = put(Slot, u8) | remove(Slot)

test "a row of needs finds what a search from the start would" (changes: List<Change>, room: u8) {
  var needs = Needs(11), model = List.filled<u8?>(11, none)
  for change in changes {
    match change {
      :put(index, need) => {
        needs.put(index, need)
        model[index] = need
      }
      :remove(index) => {
        needs.remove(index)
        model[index] = none
      }
    }

    expect needs.first_within(room) == model.find_where(slot => slot is some(need) and need <= room)
  }
}

test "an absent item isn't found in any room" {
  expect Needs(each(0, 1, 2)).first_within(Size.largest()) is none
}

test "a row that grows keeps its needs, and its new items are absent" {
  var needs = Needs(1)
  for index in 0..20 {
    if index == needs.size() { needs.grow() }
    expect needs.get(index) == absent
    needs.put(index, 100 - index)
    for earlier in 0..=index { expect needs.first_within(100 - earlier) == earlier }
  }

  expect needs.size() == 32
}
