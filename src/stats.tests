test "a percentile is the smallest wait that enough of all runs' waits don't exceed" (
  runs: List<List<(u8, u8)>>,
  percent: Percent,
) {
  var total = Stats {}, waits = List<Milliseconds>()
  for run in runs {
    var stats = Stats {}
    for (path, wait) in run {
      match path % 3 {
        0 => stats.fast.record(wait)
        1 => stats.certified.record(wait)
        else => stats.confirmed.record(wait)
      }

      waits.push(wait)
    }

    total.add(stats)
  }

  enough = waits.filter(wait => waits.count(other => other <= wait) * 100 >= waits.size * percent)
  expect total.all_waits().percentile(percent) == enough.min()
}

test "the 99th percentile leaves out one wait in a hundred, and no more" {
  var waits = Waits {}
  for wait in reverse 1..=99 { waits.record(Milliseconds(wait)) }
  expect waits.percentile(50) == 50 and waits.percentile(99) == 99
  waits.record(100)
  expect waits.percentile(50) == 50 and waits.percentile(99) == 99
  waits.record(101)
  expect waits.percentile(50) == 51 and waits.percentile(99) == 100
}
