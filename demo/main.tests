import system { FakeLog, FakeStdout }

fn printed_lines() -> List<Text> {
  var stdout = FakeStdout.new()
  code = with Console = edit stdout, Log = FakeLog.new() { main() }
  expect code == 0
  stdout.out.utf8_lossy().lines().map(line => copy line)
}

test "two lists are brought up to date, and three are left alone" {
  expect printed_lines().filter(line => line.starts_with("  now") or line.starts_with("  left"))
    == [
      "  now holds tea | milk | jam, with the sections []",
      `  now holds tea | milk | jam, with the sections ["color"]`,
      "  left as it was: the envelope needs the unknown section signature",
      "  left as it was: the envelope needs the unknown section cipher",
      "  left as it was: the list can't be converted",
    ]
}

test "a lossy save is stopped, and then allowed" {
  lines = printed_lines()
  expect lines.find("A newer list, in color") is some(at)
    and lines[at + 3..at + 6] == [
      "  stopped: converting version 3 to version 2 may lose data, and the call doesn't allow that",
      "  the user allows it",
      `  now holds tea | milk | jam, with the sections ["color"]`,
    ]
  expect lines.count(line => line.starts_with("  stopped")) == 1
}

test "a signature is shown" {
  expect printed_lines().has("  its signature can still be read: 5ea1")
}

test "a shared list stays open to the older release" {
  expect printed_lines().last_items(2) == [
    "  with no target, that release is refused, as "
      + "no conversions lead from version 2 to one that can be used",
    "  saved for both, it reads version 1: tea,milk,jam",
  ]
}

test "an item that version 1 can't hold isn't split in two" {
  saved = envelope.wrap("shopping-list", 1, "tea")
  expect add_shared_item(saved, "jam, seedless") fails BadList {}
}

test "a version 1 item that version 2 can't hold isn't split or joined to another" {
  saved = envelope.wrap("shopping-list", 1, each("salt | pepper,tea", "salt |,tea"))
  expect add_item(saved, "jam") fails BadList(why) and "{why}" == "the list can't be converted"
  expect add_shared_item(saved, "jam") fails BadList {}
}

test "an item that's added isn't split, and takes nothing from the one before it" {
  (list, item) = each(("tea,salt |", "jam"), ("tea", "jam | honey"))
  saved = envelope.wrap("shopping-list", 1, list)
  expect add_item(saved, item) fails BadList {}
  expect add_shared_item(saved, item) fails BadList {}
}

test "a bar that separates nothing is kept" {
  list = each("tea,milk", "salt|pepper,tea", "salt,| tea")
  expect add_shared_item(envelope.wrap("shopping-list", 1, list), "jam")
    == envelope.wrap("shopping-list", 1, "{list},jam")
}

// Returns every text of up to six of the characters that matter to a list.
fn short_lists() -> List<Text> {
  var lists: List<Text> = [""], longest: List<Text> = [""]
  for _ in 0..6 {
    longest = longest.flat_map(list => ["a", " ", "|", ","].map(next => list + next))
    lists.extend(longest)
  }

  lists
}

fn items_in(saved: [u8]) -> List<Text> {
  opened = Reader { kind: "shopping-list", versions: [1, 2] }.read(saved)
  separator = if opened.version == 1 { "," } else { " | " }
  opened.content.payload.utf8_lossy().split_text(separator).map(item => copy item)
}

// Whether a list of these items would be read back as the same ones.
fn fits_version(items: [Text], version: u32) -> Bool {
  payload = items.join(if version == 1 { "," } else { " | " })
  items_in(envelope.wrap("shopping-list", version, payload)) == items
}

test "a lossless step keeps a list's items, and only fails if the new version can't hold them" {
  (from, to) = each<(u32, u32)>((1, 2), (2, 1))
  for list in short_lists() {
    saved = envelope.wrap("shopping-list", from, list)
    converted = list_reader.upgrade_for(saved, :version(to), convert) catch BadList(_) {
      expect not fits_version(items_in(saved), to)
      continue
    }

    expect items_in(converted) == items_in(saved)
  }
}

test "adding an item keeps the others, and only fails if the list can't hold them all" {
  is_shared = each(false, true)
  item = each("jam", "| jam")
  for list in short_lists() {
    saved = envelope.wrap("shopping-list", 1, list)
    items = items_in(saved) + [item]
    updated = (if is_shared {
      add_shared_item(saved, item)
    } else {
      add_item(saved, item)
    }) catch BadList(_) {
      expect not fits_version(items, 2)
      continue
    }

    expect items_in(updated) == items
  }
}
