// A set of numbered items that knows which of them joined first. Each change takes constant time
// and never allocates.
import ./chains { Capacity, Chains }

// The lists of `order`.
const outside = 0
const inside = 1

pub type Roster { is_member: List<Bool>, order: Chains, pub readonly size: Size = 0 }
  claim @is_member.size == @order.item_count and @order.list_count() == 2
  claim @size == @is_member.count(is_in => is_in)
  claim every item, is_in in @is_member { is_in == (@order.list_of(item) == inside) }
  claim every method { @capacity() == (old self).capacity() }

pub spec fn Roster.capacity(self) -> Int { @is_member.size }

// For each item, whether it's in the set.
pub spec fn Roster.members(self) -> [Bool] { @is_member }

pub fn Roster.new(capacity: Capacity) -> Roster {
  claim result.capacity() == capacity and every is_in in result.members() { not is_in }

  Roster { is_member: List.filled(capacity, false), order: Chains.new(capacity, 2) }
}

// Returns the member that joined longest ago.
pub fn Roster.first(self) -> u32? {
  claim never panics
  claim (result is none) == (@size == 0)
  claim if result is some(item) { @members().get(item) == true }

  @order.first(inside)
}

// Adds or removes an item. One that's already a member keeps its place.
internal inline fn Roster.set(edit self, item: u32, is_in: Bool) {
  proved require item < @capacity()

  claim never panics
  claim @members() == (old self).members().with_item_at(item, is_in)

  if @is_member[item] == is_in { return }
  @is_member[item] = is_in
  @order.move_to_back(item, if is_in { inside } else { outside })
  @size += if is_in { 1 } else { -1 }
}
