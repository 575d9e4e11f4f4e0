fn tied(priorities: [Int]) -> List<Event> {
  List.filled_by(priorities.size, watch => {
    Event { time: 1.0, watch, priority: priorities[watch], direction: :rising }
  })
}

test "ties go by priority and then by watch, and each handler sees the last one's change" {
  var log = EventLog.new(), state: List<F64> = [9.0], seen = List<F64>()
  events = tied([0, Int.max_value(), Int.min_value(), 0]).reversed()
  reply = log.handle(
    1.0,
    events,
    edit state,
    (event, edit digits) => {
      digits[0] = 10.0 * digits[0] + F64(event.watch)
      :proceed
    },
    digits => seen.push(digits[0]),
  )

  expect reply == :proceed and state == [91032.0] and seen == [91.0, 910.0, 9103.0]
  expect log.handled.map(event => event.watch) == [1, 0, 3, 2] and log.skipped.is_empty()
}

test "a stop skips the events that come after it" {
  var log = EventLog.new(), calls: List<F64> = [0.0]
  reply = log.handle(
    1.0,
    tied([1, 2, 3]),
    edit calls,
    (event, edit count) => {
      count[0] += 1.0
      if event.watch == 1 { :stop } else { :proceed }
    },
    _ => {},
  )

  expect reply == :stop and calls == [2.0]
  expect log.handled.map(event => event.watch) == [2, 1]
  expect log.skipped.map(event => event.watch) == [0]
}
