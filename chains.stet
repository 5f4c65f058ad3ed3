// A fixed set of numbered items, each of which is always in exactly one of several ordered lists.
// Moving an item takes constant time and never allocates.

// The upper limit lets an item's number, or a list's, fit in a u32.
pub type Capacity = Int where 1 <= it <= 1 << 30

type Link { previous: u32, next: u32 }

// Each list is a ring through an end marker of its own. The markers' links come after the items'.
pub type Chains { item_count: Capacity, links: List<Link> }

// Every item starts in list 0, in order.
pub fn Chains.new(item_count: Capacity, list_count: Size) -> Chains {
  require 1 <= list_count <= 1 << 31

  // List 0's marker is next to the last item, so its ring is the nodes up to that marker.
  links = List.filled_by(item_count + list_count, node => {
    if node > item_count { return Link { previous: u32(node), next: u32(node) } }
    Link {
      previous: u32(if node == 0 { item_count } else { node - 1 }),
      next: u32(if node == item_count { 0 } else { node + 1 }),
    }
  })

  Chains { item_count, links }
}

pub fn Chains.first(self, list: Size) -> u32? {
  node = @links[@item_count + list].next
  if node < @item_count { node } else { none }
}

// Takes an item out of whichever list it's in, and adds it to the back of this one.
pub fn Chains.move_to_back(edit self, item: u32, list: Size) {
  require item < @item_count

  Link { previous, next } = @links[item]
  @links[previous].next = next
  @links[next].previous = previous

  marker = u32(@item_count + list)
  last = @links[marker].previous
  @links[item] = Link { previous: last, next: marker }
  @links[last].next = item
  @links[marker].previous = item
}
