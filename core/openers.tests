import html/entities
import ./wording

fn names() -> List<Text> {
  lines = entities.table.utf8() else panic("the table is text")
  lines.lines().filter_map(line => if line.contains(" ") { copy line.cut(' ').0 } else { none })
}

test "the limits hold for every named reference" {
  expect names().size == 2231
  for name in names() {
    expect name.size < reach
    if not name.ends_with(";") {
      expect name.size <= longest_prefix and not name.ends_with("q")
    }
  }
}

// Otherwise a letter in the middle of a word could lengthen a reference that stays before it.
test "no name continues one that has wording and needs no semicolon" {
  all = names()
  for name in all {
    text = try entities.look_up(name)
    if name.ends_with(";") or not text.chars.any(wording.is_wording) { continue }
    expect all.filter(other => other.starts_with(name)) == [name, "{name};"]
  }
}
