import ./fixtures { usual_settings }
import ./settings { Margin }

fn in_usual_run(depth: Int, margin: Margin) -> Request {
  request_for(depth, Settings { ..usual_settings, margin })
}

test "a margin is rounded up, and only if it isn't whole" {
  expect in_usual_run(1, 1) == Request { to_order: 2 }
  expect in_usual_run(1001, 30) == Request { to_order: 1302 }

  // In floating point, 100 * 1.1 is just over 110.
  expect in_usual_run(100, 10) == Request { to_order: 110 }
}

test "a margin that just fills a run isn't cut, and one that's cut is rounded down" {
  expect in_usual_run(8000, 25) == Request { to_order: 10_000 }
  expect in_usual_run(8001, 25) == Request { to_order: 10_000, cut_to: 24 }
  expect in_usual_run(10_000, 1) == Request { to_order: 10_000, cut_to: 0 }
}

test "with no margin there's nothing to cut" {
  depth = each(1, 9999, 10_000)
  expect in_usual_run(depth, 0) == Request { to_order: depth }
}

test "a depth that was rounded to just over a run asks for one run" {
  expect in_usual_run(10_001, 0) == Request { to_order: 10_000 }
  expect in_usual_run(10_001, 30) == Request { to_order: 10_000, cut_to: 0 }
}

test "the largest run can take the largest margin" {
  settings = Settings { ..usual_settings, run_reads: 1_000_000_000_000, margin: 100 }
  expect request_for(500_000_000_000, settings) == Request { to_order: 1_000_000_000_000 }
  expect request_for(500_000_000_001, settings)
    == Request { to_order: 1_000_000_000_000, cut_to: 99 }
}
