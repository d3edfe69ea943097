import ../helpers { piloted, trip_a }

test "a credit follows its trip until it's closed, and then stays as it was" {
  var own = Credit()
  own.extend(piloted(until: 26.55s).outing)
  expect own.record == trip_a(until: 26.55s) and not own.is_closed
  own.close(piloted(until: 30s).outing)
  expect own.record == trip_a(until: 30s) and own.is_closed

  later = piloted(until: 60s).outing
  own.extend(later)
  own.close(later)
  expect own.record == trip_a(until: 30s) and own.is_closed
}
