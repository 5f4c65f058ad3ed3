// A fixed set of numbered items, each of which is always in exactly one of several ordered lists.
// Moving an item takes constant time and never allocates.

// The upper limit lets an item's number, or a list's, fit in a u32.
pub type Capacity = Int where 1 <= it <= 1 << 30

type Link { previous: u32, next: u32 }

// What the links stand for. Each node is in a list, which is in the order of its nodes' turns.
spec data Order { lists: List<Int>, turns: List<Int>, next_turn: Int }

// Each list is a ring through an end marker of its own. The markers' links come after the items'.
pub type Chains { pub readonly item_count: Capacity, links: List<Link>, order: ProofOnly<Order> }
  claim @item_count < @links.size <= @item_count + (1 << 31)
  claim @order.lists.size == @links.size and @order.turns.size == @links.size
  // A marker stays in its own list, and comes before every item.
  claim @order.next_turn >= 0
  claim every node in 0..@links.size {
    if node < @item_count {
      0 <= @list_of(node) < @list_count() and 0 <= @turn_of(node) < @order.next_turn
    } else {
      @list_of(node) == node - @item_count and @turn_of(node) == -1
    }
  }
  claim every a in 0..@item_count {
    every b in 0..@item_count { a == b or @turn_of(a) != @turn_of(b) }
  }
  // The links make rings that run both ways.
  claim every node in 0..@links.size {
    @links[node].next < @links.size and @links[node].previous < @links.size
  }
  claim every node in 0..@links.size {
    @links[@links[node].next].previous == node and @links[@links[node].previous].next == node
  }
  // A node leads to a later one in its list, or to the marker, and skips none.
  claim every node in 0..@links.size {
    @list_of(@links[node].next) == @list_of(node)
      and (@links[node].next >= @item_count or @turn_of(node) < @turn_of(@links[node].next))
  }
  claim every node in 0..@links.size {
    every item in 0..@item_count {
      if @list_of(item) == @list_of(node) and @turn_of(node) < @turn_of(item) {
        @links[node].next < @item_count and @turn_of(@links[node].next) <= @turn_of(item)
      }
    }
  }

pub spec fn Chains.list_count(self) -> Int { @links.size - @item_count }
pub spec fn Chains.list_of(self, item: Int) -> Int { @order.lists.get(item) else -1 }

// Of two items in one list, the one with the lower turn is nearer the front.
pub spec fn Chains.turn_of(self, item: Int) -> Int { @order.turns.get(item) else -1 }

// Every item starts in list 0, in order.
pub fn Chains.new(item_count: Capacity, list_count: Size) -> Chains {
  require 1 <= list_count <= 1 << 31

  claim result.item_count == item_count and result.list_count() == list_count
  claim every item in 0..item_count { result.list_of(item) == 0 and result.turn_of(item) == item }

  // List 0's marker is next to the last item, so its ring is the nodes up to that marker.
  links = List.filled_by(item_count + list_count, node => {
    if node > item_count { return Link { previous: u32(node), next: u32(node) } }
    Link {
      previous: u32(if node == 0 { item_count } else { node - 1 }),
      next: u32(if node == item_count { 0 } else { node + 1 }),
    }
  })

  spec nodes = range_list(0, item_count + list_count)
  spec lists = nodes.map(node => max(node - item_count, 0))
  spec turns = nodes.map(node => if node < item_count { node } else { -1 })
  Chains { item_count, links, order: proof_only(Order { lists, turns, next_turn: item_count }) }
}

internal fn Chains.first(self, list: Size) -> u32? {
  proved require list < @list_count()

  claim never panics
  claim if result is some(first) { first < @item_count and @list_of(first) == list }
  claim every item in 0..@item_count {
    if @list_of(item) == list { result is some(first) and @turn_of(first) <= @turn_of(item) }
  }

  node = @links[@item_count + list].next
  if node < @item_count { node } else { none }
}

// Takes an item out of whichever list it's in, and adds it to the back of this one.
internal fn Chains.move_to_back(edit self, item: u32, list: Size) {
  require item < @item_count
  proved require list < @list_count()

  claim never panics
  claim @item_count == old @item_count and @list_count() == (old self).list_count()
  claim @list_of(item) == list
  claim every other in 0..@item_count {
    if other != item {
      @list_of(other) == (old self).list_of(other)
        and @turn_of(other) == (old self).turn_of(other)
        and @turn_of(other) < @turn_of(item)
    }
  }

  Link { previous, next } = @links[item]
  @links[previous].next = next
  @links[next].previous = previous

  marker = u32(@item_count + list)
  last = @links[marker].previous
  @links[item] = Link { previous: last, next: marker }
  @links[last].next = item
  @links[marker].previous = item
  @order = proof_only(
    Order {
      lists: @order.lists.with_item_at(item, list),
      turns: @order.turns.with_item_at(item, @order.next_turn),
      next_turn: @order.next_turn + 1,
    }
  )
}
