import ./wording

test "a shape tells apart case, script, size in bytes and size on a terminal" {
  expect shape_of('a') == shape_of('w') and shape_of('é') == shape_of('ñ')
  expect shape_of('a') != shape_of('A')
  expect shape_of('ж') != shape_of('λ')
  expect shape_of('e') != shape_of('é')
  expect shape_of('カ') != shape_of('ｶ')
}

// Returns the scripts that Unicode says each character of no one script is written in.
fn users_of_shared() -> Map<Char, Set<unicode.Script>> {
  var users = Map<Char, Set<unicode.Script>>()
  for script in unicode.Script.all {
    if script is :common | :inherited | :unknown { continue }
    ranges = unicode.property_ranges("scx={script.label}") else panic("{script} is a script")
    for range in ranges.chunks(2) {
      for code in range[0]..=range[1] {
        char = Char.of(u32(code)) else continue
        if unicode.script(char) != script { users.get_or_insert(char, Set()).add(script) }
      }
    }
  }

  users
}

// The accents and modifiers below U+0370 are for general use, though some are best known in one
// script.
test "a mark or sign that only some scripts use is only like one that's used in one of them" {
  set_time_limit(120s)
  users = users_of_shared()
  var groups = Map<Shape, List<Char>>()
  for code in 0..0x2_0000 {
    char = Char.of(u32(code)) else continue
    if wording.is_wording(char) and unicode.script(char) is :common | :inherited {
      groups.get_or_insert(shape_of(char), []).push(char)
    }
  }

  for _, chars in groups {
    for char in chars {
      if char < '\u{370}' { continue }
      scripts = users.get(char) else continue
      expect chars.all(other => users.get(other) is some(others) and others.has_any(scripts))
    }
  }
}
