// Compares `read`, `draft`, `upgrade` and the saves for a target or within a limit with a plain
// version, on cases that are drawn at random. Its helpers are in model/.

import envelope { Section }
import random
import ./model/cases { Case, Job, names }
import ./model/drawing { some_case, some_read_only_case, some_sections }
import ./model/plain { model }
import ./model/running { run_job }

fn Case.expect_as_modeled(self, job: Job) {
  (outcome, calls) = run_job(self, job)
  (expected, expected_calls) = model(self, job)
  expect calls == expected_calls
  if expected is :disturbed(culprits) {
    expect outcome is :undeclared(name) and culprits.has(name)
  } else {
    expect outcome == expected
  }
}

test "each call ends as the plain version does, and converts the same content" (seed: u64) {
  var rng = random.new(seed)
  for _ in 0..20 {
    case = some_case(edit rng)
    for job in Job.all { case.expect_as_modeled(job) }
  }
}

test "read-only sections go through each call's steps as in the plain version" (seed: u64) {
  var rng = random.new(seed)
  for _ in 0..10 {
    case = some_read_only_case(edit rng)
    for job in Job.all { case.expect_as_modeled(job) }
  }
}

test "the drawn steps both keep and disturb several read-only sections" {
  var rng = random.new(1)
  job = each(Job.upgrade, Job.upgrade_for, Job.wrap_for)
  runs = List.filled_by(2000, _ => model(some_read_only_case(edit rng), job))
  expect runs.any(run => run.0 is :disturbed([_]))
  expect runs.any(run => run.0 is :disturbed([_, _, _]))
  expect runs.any(
    run => run.0 is :written(_) and run.1.size > 1 and run.1[0].given.sections.size > 4
  )
}

test "the drawn cases end in every way, and take long and lossy routes" {
  var rng = random.new(1)
  runs = List.filled_by(1000, _ => model(some_case(edit rng), :upgrade))
  expect runs.any(run => run.0 is :refused(:wrong_kind(_)))
  expect runs.any(run => run.0 is :refused(:unknown_section(_)))
  expect runs.any(run => run.0 is :refused(:no_route(_)))
  expect runs.any(run => run.0 is :loss_not_allowed(_))
  expect runs.any(run => run.0 is :undeclared(_))
  expect runs.any(run => run.0 is :broken(_) and run.1.size > 1)
  expect runs.any(run => run.0 is :written(_) and run.1.is_empty())
  expect runs.any(run => run.0 is :written(_) and run.1.count(call => call.step.is_lossy) > 1)
}

test "the drawn saves for a target end in every way" {
  var rng = random.new(1)
  job = each(Job.upgrade_for, Job.wrap_for)
  runs = List.filled_by(2000, _ => model(some_case(edit rng), job))
  expect runs.any(run => run.0 is :refused(:no_route(_)))
  expect runs.any(run => run.0 is :unsuited(0)) and runs.any(run => run.0 is :unsuited(2))
  expect runs.any(run => run.0 is :loss_not_allowed(_))
  expect runs.any(run => run.0 is :undeclared(_))
  expect runs.any(run => run.0 is :broken(_))
  expect runs.any(run => run.0 is :member_refuses(1, _) and not run.1.is_empty())
  expect runs.any(run => run.0 is :written(_) and run.1.is_empty())
  expect runs.any(run => run.0 is :written(_) and run.1.size > 1)
}

// Few of the drawn saves leave out several sections, so these have many, and meet every limit.
test "a crowded draft is fitted to each limit as the plain version does" (seed: u64) {
  var rng = random.new(seed)
  var case = some_case(edit rng)
  case.kind = "note"
  case.version = case.reader.versions[0]
  case.sections =
    some_sections(edit rng, names).map(section => Section { ..section, need: :ignorable })
  case.edited.sections =
    List.filled_by(5, _ => some_sections(edit rng, case.reader.sections)).join([])
  for limit in 0..=case.reader.draft(case.saved()).wrap().size + 25 * case.edited.sections.size {
    case.limit = limit
    expect run_job(case, :wrap_within) == model(case, :wrap_within)
  }
}

test "the drawn saves within a limit end in every way" {
  var rng = random.new(1)
  job = each(Job.wrap_within, Job.wrap_for_within)
  runs = List.filled_by(2000, _ => model(some_case(edit rng), job))
  expect runs.any(run => run.0 is :undeclared(_))
  expect runs.any(run => run.0 is :too_large(_, _))
  expect runs.any(run => run.0 is :fitted(_, left_out) and left_out.is_empty())
  expect runs.any(run => run.0 is :fitted(_, left_out) and left_out.size > 1)
}
