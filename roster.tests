type Item = u32 where it < 5

test "a roster agrees with a plain list" (changes: List<(Item, Bool)>) {
  var roster = Roster.new(5), model = List<u32>()
  for (item, is_in) in changes {
    if is_in { model.push_unique(item) } else { model.retain(other => other != item) }
    roster.set(item, is_in)
    expect roster.first() == model.first() and roster.size == model.size
    for other in 0..5 { expect roster.is_member[other] == model.has(u32(other)) }
  }
}
