import ./meter { meter_of }
import ./samples { Script }

test "stretches cover the whole trace and its charge, and neighbors differ" (script: Script) {
  bytes = script.trace()
  var timeline = Timeline.open(bytes), stretches = List<Stretch>()
  each_stretch(edit timeline, Window {}, stretch => stretches.push(stretch))

  meter = meter_of(bytes)
  var now = 0
  for place, stretch in stretches {
    expect stretch.from == now and stretch.until > now
    expect place == 0 or stretch.activity != stretches[place - 1].activity
    now = stretch.until
  }

  expect now == meter.now
  expect stretches.sum(stretch => stretch.charge) == meter.ledger.total
  lost = stretches.filter(stretch => stretch.activity is :lost)
  expect lost.sum(stretch => stretch.charge) == meter.ledger.lost
  expect lost.sum(stretch => stretch.until - stretch.from) == meter.lost_time
}
