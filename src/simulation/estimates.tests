// How a plan's estimate compares with the clock.
import random
import ../link { LinkSpeed }
import ../pace { BuildSpeed }
import ../recipes { Work }
import ../schedule { CoreCount }
import ./conditions { Conditions }
import ./shapes { source_and_shapes, sync_shapes }
import ./simulator { Outcome, is_about, sync_from_source }

test "with no surprises, one plan is enough, and its estimate comes true" {
  outcome = sync_shapes(:none_at_all)
  expect outcome.plan_count == 1 and outcome.built.size == 50
  expect outcome.first_estimate == 50500ms and (outcome.took - 50500ms).abs() < 100ms
}

test "on several cores, one plan is enough, and its estimate comes true" {
  (core_count, limit) = each((3, 26s), (8, 13s), (256, 2s))
  outcome = sync_shapes(:none_at_all, core_count: core_count)
  expect outcome.plan_count == 1 and outcome.first_estimate <= limit
  expect (outcome.took - outcome.first_estimate).abs() < 300ms
}

// Wants these files, whose only input is held. The link is as fast as it's said to be.
fn sync_independent(
  shapes: [(Size, Work)],
  link_speed: LinkSpeed,
  core_count: CoreCount,
  speed: BuildSpeed = 100,
  report_delay: Duration = 0s,
) -> Outcome {
  conditions = Conditions { link_speed, build_speed: max(speed, 1), core_count, report_delay }
  files = source_and_shapes(shapes)
  sync_from_source(files, conditions, said_link_speed: link_speed, said_build_speed: speed)
}

test "a slow link and the processor are busy together" {
  (count, size, work, link_speed, core_count, estimate, build_count) = each(
    (180, 5000, 1000, 10_000, 1, 60s, 60),
    (1500, 100_000, 500, 50_000, 8, 91s, 1455),
    (1200, 20_000, 200, 100_000, 1, 120s, 600),
  )

  outcome = sync_independent(List<(Size, Work)>.filled(count, (size, work)), link_speed, core_count)
  expect outcome.first_estimate == estimate and outcome.built.size == build_count
  expect outcome.took < estimate + 1s
}

test "downloading alone keeps a slow link busy, even over a long round trip" {
  shapes = List<(Size, Work)>.filled(180, (5000, 1000))
  report_delay = each(0s, 5s)
  outcome = sync_independent(shapes, 10_000, 1, 0, report_delay)
  expect outcome.first_estimate == 90s and is_about(outcome.took, 90s + report_delay)
}

// There's over a minute of work, in anything from one build for each core to thousands.
test "a plan whose inputs are held ends within a tenth over its estimate" (seed: u64) {
  set_time_limit(120s)
  var rng = random.new(seed)
  link_speed = (10_000 + rng.below(10_000)) << rng.below(8)
  core_count = 1 << rng.below(9)
  count = min(core_count << rng.below(12), 2000) + rng.below(3 * core_count)
  (work, spread) = (150_000 * core_count / count, rng.below(4))
  size = link_speed * (150 << rng.below(4)) / count
  shapes = List<(Size, Work)>.filled_by(count + 1, _ => {
    (size + rng.below(1 + size * spread), 1 + work - rng.below(1 + work * spread / 3))
  })

  outcome = sync_independent(shapes, link_speed, core_count, report_delay: 1ms * rng.below(100))
  expect outcome.plan_count == 1
  expect outcome.took <= max(outcome.first_estimate, 60s) * 11 / 10
}

test "a plan ends within a tenth over its estimate if hundreds of builds end during a piece" {
  outcome = sync_independent(List<(Size, Work)>.filled(5000, (1000, 20)), 10_000, 1)
  expect outcome.first_estimate >= 60s and outcome.took <= outcome.first_estimate * 11 / 10
}
