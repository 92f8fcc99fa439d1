// Measures filler from the ready-made alphabets against a paragraph in each of ten languages.
// filler.tests does the same for English.

import unicode
import ../../alphabets { Alphabet }
import ../../filler
import ../helpers/common { european }

// These are in German, French, Polish, Czech, Turkish, Vietnamese, Russian, Serbian and Greek.
const paragraphs: [Str] = [
  "Die Geschäftsführung hat beschlossen, daß die Straßenbahn im Frühjahr wöchentlich"
    + " über die größte Brücke fährt, weil viele Mitarbeiter ihre Wohnungen am Ufer lieben.",
  "Le comité a décidé qu'il fallait fermer l'usine près de la rivière, où les ouvrières"
    + " âgées mettaient tout leur cœur à réparer les fenêtres du château.",
  "Zarząd postanowił, że wszyscy pracownicy z Łodzi otrzymają podwyżkę, jeśli skończą"
    + " budowę źródła ciepła i małej mleczarni przed końcem miesiąca.",
  "Ředitelství rozhodlo, že příští týden uzavře továrnu v Děčíně, ať už zaměstnanci"
    + " chtějí, nebo ne, a všechny stroje i nářadí převeze k sousedům.",
  "Yönetim kurulu, İstanbul'daki ışıklı binanın kapısını yarın sabah kapatacağını ve"
    + " çalışanların sıkıntılarını ayrıntılı olarak yazılı bildireceğini açıkladı.",
  "Ban giám đốc đã quyết định đóng cửa nhà máy ở thành phố vào mùa hè tới, vì những"
    + " người thợ giỏi nhất chỉ muốn nghỉ ngơi và trở về quê hương của mình.",
  "Правление решило, что широкий южный мост закроют ещё до зимы, а жители Щёлкова будут"
    + " ездить в город через старую плотину, где их уже ждёт шумная толпа.",
  "Управа је одлучила да ће њихови најбољи људи из Ђердапа још ове јесени добити"
    + " џипове, јер је пут који води до језера веома лош и пун шљунка.",
  "Η διοίκηση αποφάσισε ότι το εργοστάσιο της Θεσσαλονίκης θα κλείσει πριν από τον"
    + " χειμώνα, και οι ίδιοι οι εργαζόμενοι θα ψηφίσουν για τις νέες ώρες εργασίας.",
]

const ukrainian = "Її керівництво вирішило, що всі працівники із Києва отримають підвищення, і їхні"
  + " діти ще цієї осені поїдуть до Львова, де є ґанок і свіжі квіти."

// The paragraphs' letters that no alphabet lists, as wide as they are in DejaVu Sans. The package
// has to guess these.
const unlisted: [(Int, Str)] = [
  (52, "ş"),
  (61, "ơỏở"),
  (62, "ě"),
  (63, "ğůưửữ"),
  (65, "ћџ"),
  (79, "Ђ"),
]

const font = measure_font()

fn measure_font() -> Map<Char, Int> {
  var widths = Map<Char, Int>()
  for (width, chars) in unlisted {
    for char in chars.chars { widths[char] = width }
  }

  for alphabet in european {
    for letter in alphabet.letters { widths[letter.char] = letter.width }
  }

  widths
}

fn words_of(text: Str) -> List<Str> {
  unicode.split_where(text, char => not unicode.is_letter(char)).filter(word => not word.is_empty())
}

fn width(text: Str) -> Int {
  text.char_list()
    .filter(unicode.is_letter)
    .sum(char => font.get(char) else panic("{char} has no width"))
}

fn is_within(percent: Int, filled: Str, real: Str) -> Bool {
  (width(filled) - width(real)).abs() * 100 <= width(real) * percent
}

test "each paragraph stays within 2% of its width, and each word within 25%" {
  paragraph = each(paragraphs)
  for seed in 0..30 {
    filled = filler.fill(paragraph, seed, european)
    expect is_within(2, filled, paragraph)

    fakes = words_of(filled)
    for i, real in words_of(paragraph) {
      // No other vowel of one byte is nearly as narrow as i.
      if real != "i" { expect is_within(25, fakes[i], real) }
    }
  }
}

test "Ukrainian comes out wider, since Russian has no letter as narrow as і" {
  for seed in 0..30 {
    expect is_within(6, filler.fill(ukrainian, seed, european), ukrainian)
  }
}

test "Ukrainian stays within 2% once its narrow letters are listed as vowels" {
  narrow = Alphabet(char => u32(font[char]), vowels: "іїІЇ")
  for seed in 0..30 {
    expect is_within(2, filler.fill(ukrainian, seed, [narrow, alphabets.cyrillic]), ukrainian)
  }
}
