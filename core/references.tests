import unicode
import ./wording

expect at_start("&eacute;s", :text) == Reference { size: 8, text: "é" }
expect at_start("&notit;", :raw(:title)) == Reference { size: 4, text: "¬" }
expect at_start("&#138", :value) == Reference { size: 5, text: "Š" }
expect at_start("&#99999999999999999999;", :text) == Reference { size: 23, text: "\u{fffd}" }
expect at_start(each("&copy=", "&copyx"), :value) is none
expect at_start("&amp;", each(:literal, :raw(:script), :raw(:xmp))) is none

test "any wording that fits a reference reads back from it" {
  for code in 0..=0x10_ffff {
    char = Char.of(u32(code)) else continue
    if not wording.is_wording(char) { continue }

    shortest = Reference { size: "&#{code};".size, text: "{char}" }
    expect at_start(shortest.rewritten(char), :value) == shortest
    expect not Reference { ..shortest, size: shortest.size - 1 }.room().has(char)
  }
}

test "a reference has room for all of a set of digits, or for none" {
  ranges = unicode.category_ranges("Nd") else panic("Nd is a category")
  for range in ranges.chunks(2) { expect "{range[0]}".size == "{range[1]}".size }
}
