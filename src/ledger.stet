// A list that grows at its end, and that a draft of the state can copy at no cost. It's a Queue
// with claims, so that proofs can treat it as the plain list in `items`.
import shared_state { Queue, Visitor }

pub type Ledger<T: Copy + Owned> {
  queue: Queue<T> = Queue(),
  pub readonly items: ProofOnly<List<T>> = proof_only([]),
}
  claim @queue.size() == @items.size
  claim every index, item in @items { @queue.get(index) is some(kept) and identical(kept, item) }
  claim every index: Size { index < @items.size or @queue.get(index) is none }

pub fn Ledger.new<T: Copy + Owned>() -> Ledger<T> {
  claim result.items.is_empty()

  Ledger {}
}

pub fn Ledger.size(self) -> Size {
  claim result == @items.size

  @queue.size()
}

pub fn Ledger.get(self, index: Int) -> read T? {
  claim identical(result, @items.get(index))

  if index < 0 or index >= @size() { return none }
  @queue.get(index)
}

pub fn Ledger.list(self) -> List<T> {
  claim identical(result, @items)

  var items = List<T>()
  @queue.each(item => items.push(item))
  items
}

pub fn Ledger.push(edit self, take item: T) {
  claim identical(@items, old @items + [old item])

  @items = proof_only(@items + [item])
  @queue.push_back(item)
}

pub fn Ledger.replace(edit self, index: Int, take item: T) {
  require 0 <= index < @size()
  claim identical(@items, (old @items).with_item_at(index, old item))

  edit kept = @queue.get_to_edit(index) else panic("a queue has every item below its size")
  @items = proof_only(@items.with_item_at(index, item))
  kept = item
}

pub fn Ledger.visit(edit self, edit visitor: Visitor) {
  claim identical(@items, old @items)

  @queue.visit(edit visitor)
}
