// A shopping list program meets lists that were saved by its older and newer releases.
//
// Version 1 of a list has commas between its items, and version 2 has " | ". Version 3 puts a
// quantity after each item, which this release can only throw away. That lossy step also splits an
// item at a bare "|". So it asks before saving over such a list. It can also read a list's
// signature, but can't sign one. A list that it shares with the older release is saved in a version
// that both can rewrite.

import codec
import envelope { Content, Conversion, LossNotAllowed, Member, Reader, Section }

data BadList {}

BadList is Shown {
  fn text(self) -> Text { "the list can't be converted" }
}

const list_reader = Reader {
  kind: "shopping-list",
  versions: [2],
  read_only_sections: ["signature"],
  conversions: [envelope.lossless(1, 2), envelope.lossless(2, 1), envelope.lossy(3, 2)],
}

const older_release = Reader { kind: "shopping-list", versions: [1] }

// Fails unless the list would be read back as these items. One that holds the separator would be
// split in two, and one that ends with part of it could lose that to the next.
fn list_of(items: [Str], separator: Str) -> Text {
  list = items.join(separator)
  if list.split_text(separator) != items { fail BadList {} }
  list
}

fn convert(step: Conversion, edit content: Content) {
  text = content.payload.utf8() else fail BadList {}
  converted = match (step.from, step.to) {
    (1, 2) => list_of(text.split_text(","), " | ")
    (2, 1) => list_of(text.split_text(" | "), ",")
    (3, 2) => text.split('|').map(item => copy item.cut(':').0.trim()).join(" | ")
    else => fail BadList {}
  }

  content.payload = converted.into_bytes()
}

// Fails if version 2 can't hold the longer list.
fn append_item(edit content: Content, item: Str) {
  text = content.payload.utf8_lossy()
  _ = list_of(text.split_text(" | ") + [item], " | ")
  content.payload.extend(" | {item}")
}

// Returns the bytes to save in place of `saved`.
fn add_item(saved: [u8], item: Str) -> List<u8> {
  var draft = list_reader.draft(saved, convert) catch LossNotAllowed(loss) {
    // A real program would ask its user here. Ours always says yes.
    Console.print("  stopped: {loss}")
    Console.print("  the user allows it")
    list_reader.draft(saved, convert, allow_loss: true)
  }

  append_item(edit draft.content, item)
  draft.wrap()
}

// The same for a list that the older release has to be able to rewrite too.
fn add_shared_item(saved: [u8], item: Str) -> List<u8> {
  both = envelope.Target.audience([
    Member { reader: list_reader, purpose: :rewriting },
    Member { reader: older_release, purpose: :rewriting },
  ])

  var draft = list_reader.draft(saved, convert)
  append_item(edit draft.content, item)
  draft.wrap_for(both, convert)
}

fn describe(verdict: envelope.Verdict) -> Text {
  match verdict {
    :allowed => "allowed"
    :refused(why) => "refused, as {why}"
    :upgrade_first(route) => {
      steps = route.steps.map(step => "{step.from} to {step.to}").join(", ")
      "convert {steps} first{if route.is_lossy() { ", with loss" } else { "" }}"
    }
  }
}

fn show(title: Str, saved: [u8]) {
  Console.print(title)
  header = envelope.inspect(saved)
  for purpose in envelope.Purpose.all {
    Console.print("  {purpose.name}: {describe(list_reader.verdict(header, purpose))}")
  }

  updated = add_item(saved, "jam") catch problem {
    Console.print("  left as it was: {problem}")
    return
  }

  items = list_reader.read(updated).content.payload.utf8_lossy()
  names = envelope.inspect(updated).sections.map(section => section.name)
  Console.print("  now holds {items}, with the sections {names}")
}

fn show_shared(saved: [u8]) {
  Console.print("A list that's shared with the older release")
  verdict = older_release.verdict(envelope.inspect(add_item(saved, "jam")), :rewriting)
  Console.print("  with no target, that release is {describe(verdict)}")

  opened = older_release.read(add_shared_item(saved, "jam"))
  items = opened.content.payload.utf8_lossy()
  Console.print("  saved for both, it reads version {opened.version}: {items}")
}

fn main() {
  color = Section { name: "color", need: :ignorable, bytes: "green" }
  signature = Section { name: "signature", need: :for_writing, bytes: [0x5e, 0xa1] }
  cipher = Section { name: "cipher", need: :for_reading }

  show("An old list", envelope.wrap("shopping-list", 1, "tea,milk"))
  show("A newer list, in color", envelope.wrap("shopping-list", 3, "tea:2 | milk:1", [color]))

  signed = envelope.wrap("shopping-list", 2, "tea", [signature])
  show("A signed list", signed)
  if list_reader.read(signed).content.section("signature") is some(bytes) {
    Console.print("  its signature can still be read: {codec.hex(bytes)}")
  }

  show("An encrypted list", envelope.wrap("shopping-list", 2, "grn", [cipher]))
  show("An old list that isn't text", envelope.wrap("shopping-list", 1, [0xff]))
  show_shared(envelope.wrap("shopping-list", 1, "tea,milk"))
}
