import ./helpers { ip }

fn packet(queue: u32, number: Int) -> Parked<Int> {
  Parked { to: ip(queue), queue, packet: number }
}

test "a full store pushes out the packet that has waited longest" {
  var parking = Parking<Int>.new(3, 4)
  for queue in [u32(2), 0, 1] { expect parking.park(packet(queue, queue)) is none }
  expect parking.park(packet(3, 3)) == packet(2, 2)
  expect parking.park(packet(1, 4)) == packet(0, 0)
}

test "a flood for one neighbor only pushes out its own packets" {
  var parking = Parking<Int>.new(4, 2)
  _ = parking.park(packet(0, 0))
  for number in 1..100 {
    expect parking.park(packet(1, number))?.packet
      == if number > 3 { some(number - 3) } else { none }
  }

  expect parking.pop(0) == packet(0, 0)
}

type Queue = u32 where it < 4
type Room = Int where 1 <= it <= 5
type Step = park(Queue) | pop(Queue) | pop_oldest

fn remove_first(edit model: List<Parked<Int>>, queue: u32?) -> Parked<Int>? {
  model.remove(try model.find_where(parked => queue is none or queue == parked.queue))
}

test "the store agrees with one plain list" (room: Room, steps: List<Step>) {
  var parking = Parking<Int>.new(room, 4), model = List<Parked<Int>>()
  for number, step in steps {
    match step {
      :park(queue) => {
        is_greedy = 2 * model.count(parked => parked.queue == queue) >= room
        victim: u32? = if is_greedy { queue } else { none }
        pushed_out = if model.size == room { remove_first(edit model, victim) } else { none }
        model.push(packet(queue, number))
        expect parking.park(packet(queue, number)) == pushed_out
      }
      :pop(queue) => expect parking.pop(queue) == remove_first(edit model, queue)
      :pop_oldest => expect parking.pop_oldest() == remove_first(edit model, none)
    }

    expect parking.size == model.size
  }

  for parked in model { expect parking.pop_oldest() == parked }
  parking.close()
}
