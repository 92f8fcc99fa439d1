import ./blocklist { Blocklist }
import ./shapes { shape_of }

fn scrambled(number: Str, seed: Int, accepts: fn(Str) -> Bool) -> Text? {
  var rng = random.new(seed), searches = Searches()
  scramble(
    number.char_list(),
    site: none,
    limits: none,
    Ban { blocklist: Blocklist([]) },
    edit searches,
    edit rng,
    accepts,
  )
}

test "every digit in Unicode is replaced from its own set of ten" {
  for code in 0..0x11_0000 {
    digit = Char.of(u32(code)) else continue
    if not unicode.is_digit(digit) { continue }

    choices = slots_for([digit], none, may_gain_zero: true)[0].choices
    expect choices.size == 10 and choices.any(choice => choice.char == digit)
    for value, choice in choices {
      expect unicode.digit_value(choice.char) == value and shape_of(choice.char) == shape_of(digit)
    }
  }
}

test "a number gains a leading zero only when no other is accepted" (seed: Int) {
  expect not (try scrambled("42", seed, _ => true)).starts_with("0")
  expect scrambled("42", seed, number => number is "00" | "99") == "99"
  expect scrambled("42", seed, number => number == "07") == "07"
  expect scrambled("42", seed, _ => false) is none
}
