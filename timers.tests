type Item = Int where 0 <= it < 20
type Seconds = Int where 0 <= it < 5

test "timers agree with a plain list" (changes: List<(Item, Seconds?)>, now: Seconds) {
  var timers = Timers.new(), model = List<Duration?>.filled(20, none)
  for (item, seconds) in changes {
    model[item] = seconds.map(n => n * 1s)
    timers.set(item, model[item])
    expect timers.earliest() == model.filter_map(deadline => deadline).min()
    for start in 0..=20 {
      due = model[start..].find_where(deadline => deadline is some(time) and time <= now * 1s)
      expect timers.next_due(start, now * 1s) == due.map(n => start + n)
    }
  }
}

test "the end of time is a deadline like any other" {
  var timers = Timers.new()
  forever = Duration.from_seconds(Int.max_value())
  timers.set(2, forever)
  expect timers.earliest() == forever and timers.next_due(0, forever) == 2
}
