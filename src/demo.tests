import ./compare
import ./meter { meter_of }

test "the demo's trace shows what its watch did" {
  bytes = record(1)
  expect compare.compare(bytes) is :same(_, none)

  meter = meter_of(bytes)

  // The slow clock can miss up to a tick of 31 microseconds in each of the 3,600 sleeps.
  expect (meter.now - 3_600_000_000).abs() < 3600 * 31
  expect 0 < meter.lost_time < 190_000_000
  expect meter.requests.leaks.map(leak => Int(leak.request.feature)) == [Int(Feature.weather)]
  expect meter.requests.stray_releases == 0
  expect meter.ledger.features.all(charge => charge > 0) and meter.ledger.unrequested > 0
}
