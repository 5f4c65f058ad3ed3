import ./ledger { Ledger }
import ./test/common { ip }

// A Parked has a proof-only part, so tests compare the rest of it.
data Seen { to: Ip, queue: u32, packet: Int }

fn packet(queue: u32, number: Int) -> Seen { Seen { to: ip(queue), queue, packet: number } }

fn see(parked: Parked<Int>?) -> Seen? {
  parked.map(it => Seen { to: it.to, queue: it.queue, packet: it.parcel.packet })
}

fn park(edit parking: Parking<Int>, seen: Seen, is_expendable: Bool = false) -> Seen? {
  var book = Ledger.new()
  parcel = book.accept(seen.to, seen.packet)
  see(parking.park(Parked { to: seen.to, queue: seen.queue, parcel }, is_expendable))
}

test "a full store pushes out the packet that has waited longest" {
  var parking = Parking<Int>.new(3, 4)
  for queue in [u32(2), 0, 1] { expect park(edit parking, packet(queue, queue)) is none }
  expect park(edit parking, packet(3, 3)) == packet(2, 2)
  expect park(edit parking, packet(1, 4)) == packet(0, 0)
}

test "a flood for one neighbor only pushes out its own packets" {
  var parking = Parking<Int>.new(4, 2)
  _ = park(edit parking, packet(0, 0))
  for number in 1..100 {
    expect park(edit parking, packet(1, number))?.packet
      == if number > 3 { some(number - 3) } else { none }
  }

  expect see(parking.pop(0)) == packet(0, 0)
}

type Queue = u32 where it < 4
type Room = Int where 1 <= it <= 5
type Step = park(Queue) | pop(Queue) | pop_oldest

fn remove_first(edit model: List<Seen>, queue: u32?) -> Seen? {
  model.remove(try model.find_where(parked => queue is none or queue == parked.queue))
}

test "the store agrees with one plain list" (room: Room, steps: List<Step>) {
  var parking = Parking<Int>.new(room, 4), model = List<Seen>()
  expendable_queues = each(0..=4)
  for number, step in steps {
    match step {
      :park(queue) => {
        is_greedy = 2 * model.count(parked => parked.queue == queue) >= room
        expendable = model.filter(parked => parked.queue < expendable_queues)
        victim: u32? = if is_greedy {
          queue
        } else if 2 * expendable.size >= room {
          expendable[0].queue
        } else {
          none
        }

        pushed_out = if model.size == room { remove_first(edit model, victim) } else { none }
        model.push(packet(queue, number))
        expect park(edit parking, packet(queue, number), queue < expendable_queues) == pushed_out
      }
      :pop(queue) => expect see(parking.pop(queue)) == remove_first(edit model, queue)
      :pop_oldest => expect see(parking.pop_oldest()) == remove_first(edit model, none)
    }

    expect parking.size == model.size
  }

  for parked in model { expect see(parking.pop_oldest()) == parked }
  parking.close()
}
