type Item = u32 where it < 5
type ListNumber = Int where 0 <= it < 3

test "chains agree with plain lists" (moves: List<(Item, ListNumber)>) {
  var chains = Chains.new(5, 3)
  var model: List<List<u32>> = [[0, 1, 2, 3, 4], [], []]
  for (item, list) in moves {
    chains.move_to_back(item, list)
    for edit items in model { items.retain(other => other != item) }
    model[list].push(item)
    for number, items in model { expect chains.first(number) == items.first() }
  }

  // Going once round each list shows its whole order.
  for number, items in model {
    for item in items {
      expect chains.first(number) == item
      chains.move_to_back(item, number)
    }
  }
}
