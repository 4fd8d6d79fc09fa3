test "a ledger keeps its items in order, and a copy keeps its own" (items: List<Int>, last: Int) {
  var ledger = Ledger<Int>()
  for item in items { ledger.push(item) }

  var draft = copy ledger
  draft.push(0)
  draft.replace(items.size, last)
  expect draft.list() == items + [last]
  draft.replace(0, last)
  expect draft.list() == [last] + (items + [last])[1..]
  expect ledger.list() == items and ledger.size() == items.size
  for index in -1..=items.size { expect ledger.get(index) == items.get(index) }
}
