import envelope {
  Content, Conversion, LossNotAllowed, Reader, Refusal, Route, Section, lossless, lossy, wrap,
}
import ./helpers { broken_step, color, ignorable, mark_step }

fn list_reader(more: [Conversion] = []) -> Reader {
  Reader { kind: "list", versions: [2], conversions: [lossless(1, 2), lossy(3, 2)] + more }
}

fn newer_list() -> List<u8> { wrap("list", 3, "tea:2|milk:1", [color]) }

fn drop_quantities(_step: Conversion, edit content: Content) {
  content.payload = content.payload.split('|').map(item => copy item.cut(':').0).join("|")
}

test "a lossy route is offered for both purposes, and is taken for reading" {
  verdict = list_reader().verdict(envelope.inspect(newer_list()), each(envelope.Purpose.all))
  expect verdict == :upgrade_first(Route { steps: [lossy(3, 2)] })
  opened = list_reader().read(newer_list(), drop_quantities)
  expect opened.version == 2 and opened.content.payload == "tea|milk".bytes
}

test "a lossy rewrite is stopped by default, and its converter isn't called" {
  expect list_reader().draft(newer_list(), broken_step) fails LossNotAllowed { step }
    and step == lossy(3, 2)
  expect list_reader().upgrade(newer_list(), broken_step) fails LossNotAllowed { step }
    and step == lossy(3, 2)
}

test "a lossy rewrite goes ahead in a call that allows it, and not in the next" {
  reader = list_reader()
  expected = wrap("list", 2, "tea|milk", [color])
  expect reader.upgrade(newer_list(), drop_quantities, allow_loss: true) == expected
  expect reader.draft(newer_list(), drop_quantities, allow_loss: true).wrap() == expected
  expect reader.upgrade(newer_list(), drop_quantities) fails LossNotAllowed(_)
}

test "not even the lossless steps before a lossy one are run, or asked for" {
  reader = list_reader([lossless(4, 3)])
  saved = wrap("list", 4, "tea")
  expect reader.upgrade(saved, broken_step) fails LossNotAllowed { step } and step == lossy(3, 2)
  expect reader.draft(saved) fails LossNotAllowed { step } and step == lossy(3, 2)
}

test "the first of several lossy steps is named" {
  reader = list_reader([lossy(4, 3), lossless(5, 4)])
  expect reader.upgrade(wrap("list", 5, "tea"), broken_step) fails LossNotAllowed { step }
    and step == lossy(4, 3)
}

test "bad bytes and a refusal come before loss, whether or not it's allowed" {
  reader = list_reader([lossless(4, 3)])
  allow_loss = each(false, true)
  locked = wrap("list", 4, "tea", [Section { name: "lock", need: :for_writing }])
  expect reader.draft(locked, allow_loss: allow_loss) fails Refusal.unknown_section("lock")
  expect reader.upgrade(locked, broken_step, allow_loss) fails Refusal.unknown_section("lock")

  cut_short = copy newer_list()[..30]
  expect reader.draft(cut_short, allow_loss: allow_loss) fails envelope.Invalid.damaged
  expect reader.upgrade(cut_short, broken_step, allow_loss) fails envelope.Invalid.damaged
}

test "allowing loss doesn't change the route" {
  reader = list_reader([lossless(3, 1)])
  expect reader.upgrade(wrap("list", 3, "tea"), mark_step, allow_loss: each(false, true))
    == wrap("list", 2, "tea 3>1 1>2")
}

test "a version that can be read as it is still needs consent to be rewritten with loss" {
  reader = Reader { ..list_reader(), read_only_versions: [3] }
  expect reader.read(newer_list()).version == 3
  expect reader.upgrade(newer_list(), broken_step) fails LossNotAllowed(_)
}
