// Measures filler against single words, and then against a paragraph in each of eleven languages.

import unicode
import ../../alphabets { Alphabet }
import ../../filler { Options, fill }
import ../helpers/common { european }

table width_of(char: Char) -> u32 {
  'i' or 'l' or 't' or 'j' => 3
  'a' or 'o' or 'm' or 'w' => 9
  else                     => 6
}

const proportional = Alphabet(width_of, vowels: "aeiou", consonants: "bdjlmstw")

fn word_width(word: Str) -> Int { word.char_list().sum(char => Int(width_of(char))) }

test "narrow words stay narrow, and wide words stay wide" {
  for seed in 0..200 {
    for word in ["ill", "little", "mow", "mammal", "wisdom", "a", "illimitable"] {
      expect word_width(fill(word, seed, [proportional])) == word_width(word)
    }
  }
}

test "a word that no other is as wide as gets the closest" {
  for seed in 0..200 { expect word_width(fill("i", seed, [proportional])) == 6 }
}

// These words don't alternate their sounds, so no draft is refused for being one of them.
test "filler depends on a word's total width, and not on its spelling" (seed: Int) {
  expect word_width("mallet") == word_width("wisest")
  expect fill("mallet", seed, [proportional]) == fill("wisest", seed, [proportional])
}

test "with a wide tolerance, filler doesn't depend on the width either" (seed: Int) {
  options = Options { width_tolerance_percent: 300 }
  expect fill("little", seed, [proportional], [], options)
    == fill("mammal", seed, [proportional], [], options)
}

const english = "It is a truth little known that a mammoth will fill its warm summer with illicit"
  + " wisdom, while I, William, measure whether every line of the Quarterly Report still fits."

// These are in German, French, Polish, Czech, Turkish, Vietnamese, Russian, Serbian and Greek.
const paragraphs: [Str] = [
  "Die Geschäftsführung hat beschlossen, daß die Straßenbahn im Frühjahr wöchentlich"
    + " über die größte Brücke fährt, weil viele Mitarbeiter ihre Wohnungen am Ufer lieben.",
  "Le comité a décidé qu'il fallait fermer l'usine près de la rivière, où les ouvrières"
    + " âgées mettaient tout leur cœur à réparer les fenêtres du château.",
  "Zarząd postanowił, że wszyscy pracownicy z Łodzi otrzymają podwyżkę, jeśli skończą"
    + " budowę źródła ciepła i małej mleczarni przed końcem miesiąca.",
  "Ředitelství rozhodlo, že příští týden uzavře továrnu v Děčíně, ať už zaměstnanci"
    + " chtějí, nebo ne, a všechny stroje i nářadí převeze k sousedům.",
  "Yönetim kurulu, İstanbul'daki ışıklı binanın kapısını yarın sabah kapatacağını ve"
    + " çalışanların sıkıntılarını ayrıntılı olarak yazılı bildireceğini açıkladı.",
  "Ban giám đốc đã quyết định đóng cửa nhà máy ở thành phố vào mùa hè tới, vì những"
    + " người thợ giỏi nhất chỉ muốn nghỉ ngơi và trở về quê hương của mình.",
  "Правление решило, что широкий южный мост закроют ещё до зимы, а жители Щёлкова будут"
    + " ездить в город через старую плотину, где их уже ждёт шумная толпа.",
  "Управа је одлучила да ће њихови најбољи људи из Ђердапа још ове јесени добити"
    + " џипове, јер је пут који води до језера веома лош и пун шљунка.",
  "Η διοίκηση αποφάσισε ότι το εργοστάσιο της Θεσσαλονίκης θα κλείσει πριν από τον"
    + " χειμώνα, και οι ίδιοι οι εργαζόμενοι θα ψηφίσουν για τις νέες ώρες εργασίας.",
]

const ukrainian = "Її керівництво вирішило, що всі працівники із Києва отримають підвищення, і їхні"
  + " діти ще цієї осені поїдуть до Львова, де є ґанок і свіжі квіти."

// The paragraphs' letters that no alphabet lists, as wide as they are in DejaVu Sans. The package
// has to guess these.
const unlisted: [(Int, Str)] = [
  (52, "ş"),
  (61, "ơỏở"),
  (62, "ě"),
  (63, "ğůưửữ"),
  (65, "ћџ"),
  (79, "Ђ"),
]

const font = measure_font()

fn measure_font() -> Map<Char, Int> {
  var widths = Map<Char, Int>()
  for (width, chars) in unlisted {
    for char in chars.chars { widths[char] = width }
  }

  for alphabet in european {
    for letter in alphabet.letters { widths[letter.char] = letter.width }
  }

  widths
}

fn words_of(text: Str) -> List<Str> {
  unicode.split_where(text, char => not unicode.is_letter(char)).filter(word => not word.is_empty())
}

fn width(text: Str) -> Int {
  text.char_list()
    .filter(unicode.is_letter)
    .sum(char => font.get(char) else panic("{char} has no width"))
}

fn is_within(percent: Int, filled: Str, real: Str) -> Bool {
  (width(filled) - width(real)).abs() * 100 <= width(real) * percent
}

// No other vowel of one byte is nearly as narrow as i or I, so that word is let off.
fn check_widths(paragraph: Str, seed: Int, narrowest: Str) {
  filled = fill(paragraph, seed, european)
  expect is_within(2, filled, paragraph)

  fakes = words_of(filled)
  for i, real in words_of(paragraph) {
    if real != narrowest { expect is_within(25, fakes[i], real) }
  }
}

test "a paragraph of English stays within 2% of its width, and each word within 25%" {
  for seed in 0..100 { check_widths(english, seed, narrowest: "I") }
}

test "so does a paragraph in each of nine other languages" {
  paragraph = each(paragraphs)
  for seed in 0..30 { check_widths(paragraph, seed, narrowest: "i") }
}

test "Ukrainian comes out wider, since Russian has no letter as narrow as і" {
  for seed in 0..30 {
    expect is_within(6, fill(ukrainian, seed, european), ukrainian)
  }
}

test "Ukrainian stays within 2% once its narrow letters are listed as vowels" {
  narrow = Alphabet(char => u32(font[char]), vowels: "іїІЇ")
  for seed in 0..30 {
    expect is_within(2, fill(ukrainian, seed, [narrow, alphabets.cyrillic]), ukrainian)
  }
}
