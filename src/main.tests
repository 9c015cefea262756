// The tests in scenes/ run the real main on a simulated machine. Only this file can name it.
import server/scenarios
import ./trial { FewDays, Steps, busy_month, compare_with_model }

// Runs a scene on a machine that has no book yet.
pub fn with_no_book(scene: fn()) { scenarios.run(main, autostart: false, scene) }

test "a clerk's work matches the slow model" (steps: Steps, free_days: FewDays) with scenarios {
  set_time_limit(120s)
  with_no_book(() => compare_with_model(steps, free_days))
}

test "a busy month matches the slow model" (seed: u64, free_days: FewDays) with scenarios {
  set_time_limit(120s)
  with_no_book(() => compare_with_model(busy_month(seed), free_days))
}
