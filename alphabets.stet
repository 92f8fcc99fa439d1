// The letters that filler is built from, with their widths and sounds, and three alphabets to start
// with.

pub module

// Nonsense words alternate vowels and consonants.
pub type Sound =
  | vowel
  | consonant
  | syllable  // This can stand anywhere, as a kana or a Chinese character can.
  | awkward   // This is only used as a last resort. It's listed so that its width is known.

// A width can be in any unit, as long as all the alphabets of one call use the same one.
pub data Letter { char: Char, width: u32, sound: Sound }

// Capitals and small letters are separate letters, so an alphabet has to list both.
pub data Alphabet { letters: List<Letter> }

// Makes an alphabet from the letters of each sound, which `width_of` measures.
pub fn Alphabet.new(
  width_of: fn(Char) -> u32,
  vowels: Str = "",
  consonants: Str = "",
  syllables: Str = "",
  awkward: Str = "",
) -> Alphabet {
  var letters = List<Letter>()
  for (chars, sound) in [
    (vowels, Sound.vowel),
    (consonants, Sound.consonant),
    (syllables, Sound.syllable),
    (awkward, Sound.awkward),
  ] {
    for char in chars.chars { letters.push(Letter { char, width: width_of(char), sound }) }
  }

  Alphabet { letters }
}

// Returns the same letters with the widths that they have in another font.
pub fn Alphabet.measured_by(self, width_of: fn(Char) -> u32) -> Alphabet {
  Alphabet { letters: @letters.map(letter => Letter { ..letter, width: width_of(letter.char) }) }
}

// The ready-made alphabets have the widths of a common sans-serif font, DejaVu Sans, in hundredths
// of an em. A letter that's far narrower or wider than the average has to be listed, if only as
// awkward, or the words that have it get filler of the wrong width.

// Covers most European languages and Vietnamese, with their ordinals, powers and common fractions.
// Accents may be part of a letter or follow it.
pub const latin: Alphabet = Alphabet(
  sans_width,
  vowels: "aeiouáàâäãåéèêëíìîïóòôöøúùûüāēīōūąęạảấầậếềệịọốồộớờợụủứừự"
    + "AEIOUÁÀÂÄÃÅÉÈÊËÍÌÎÏÓÒÔÖØÚÙÛÜĀĒĪŌŪĄĘẠẢẤẦẬẾỀỆỊỌỐỒỘỚỜỢỤỦỨỪỰ",
  consonants: "bcdfghjklmnprstvwzçñćčđłńřśšźžżBCDFGHJKLMNPRSTVWZÇÑĆČĐŁŃŘŚŠŹŽŻ",
  awkward: "qxyýÿæœßıįĩỉĺļľťț\u{300}\u{301}\u{302}\u{303}\u{308}QXYÝŸÆŒİĮĨỈĹĻĽŤȚ" + "ªº¹²³¼½¾",
)

// Writes with Russian letters.
pub const cyrillic: Alphabet = Alphabet(
  sans_width,
  vowels: "аеиоуяАЕИОУЯ",
  consonants: "бвгджзклмнпрстфхчшБВГДЖЗКЛМНПРСТФХЧШ",
  awkward: "ёйцщъыьэюєіїґјљњЁЙЦЩЪЫЬЭЮЄІЇҐЈЉЊ",
)

// Writes with the letters of modern Greek.
pub const greek: Alphabet = Alphabet(
  sans_width,
  vowels: "αεηιουωάέίόΑΕΗΙΟΥΩΆΈΊΌ",
  consonants: "βγδζθκλμνπρστφχΒΓΔΖΘΚΛΜΝΠΡΣΤΦΧ",
  awkward: "ξψςήύώϊϋΞΨΉΎΏΪΫ",
)

fn sans_width(char: Char) -> u32 {
  row = sans_widths.first_where(row => row.1.contains("{char}")) else panic("'{char}' has no width")
  row.0
}

const sans_widths: [(u32, Str)] = [
  (0, "\u{300}\u{301}\u{302}\u{303}\u{308}"),
  (28, "iíìîïīịjlłіїıįĩỉĺļј"),
  (29, "IÍÌÎÏĪỊJІЇΙΪİĮĨỈЈ"),
  (34, "ιίϊ"),
  (35, "f"),
  (38, "ľ"),
  (39, "tťț"),
  (40, "¹²³"),
  (41, "rřΊ"),
  (47, "ªº"),
  (52, "szśšźžż"),
  (53, "гзґ"),
  (54, "εέζ"),
  (55, "cçćčсэє"),
  (56, "LŁνΓξĹĻĽ"),
  (58, "kFтυχύϋ"),
  (59, "vxyýÿувхчьγκλς"),
  (60, "PякРπτΡ"),
  (61, "aoáàâäãåóòôöøāōąạảấầậọốồộớờợTYÝŸаоУГТҐοόΥδθΤΫŤȚ"),
  (62, "eéèêëēęếềệебё"),
  (63, "uúùûüūụủứừựEÉÈÊËĒĘẾỀỆbdghnpñđńSŚŠqßЕрЁηΕρσΣήΞ"),
  (64, "лЗβμ"),
  (65, "инпй"),
  (66, "KαάφΚψ"),
  (68, "AÁÀÂÄÃÅĀĄẠẢẤẦẬVАцΑΔΛ"),
  (69, "BRZŘŹŽŻXЯдБВХЧЬΆΒΖΧ"),
  (70, "CÇĆČСЭЄ"),
  (71, "Къ"),
  (73, "UÚÙÛÜŪỤỦ"),
  (75, "HNÑŃИмЛНПЙΗΈΝΠ"),
  (76, "Ω"),
  (77, "DGĐ"),
  (78, "ДЦ"),
  (79, "OÓÒÔÖØŌỌỐỒỘQОыΟΘΦΨ"),
  (81, "Ό"),
  (82, "wΎ"),
  (83, "ЪΏ"),
  (84, "юωώ"),
  (85, "ф"),
  (86, "ỨỪỰMМФΜ"),
  (87, "Ή"),
  (88, "Ы"),
  (90, "жљњ"),
  (91, "ỚỜỢ"),
  (92, "ш"),
  (94, "щ"),
  (97, "mÆ¼½¾"),
  (98, "æ"),
  (99, "W"),
  (102, "œ"),
  (104, "Њ"),
  (107, "ŒШ"),
  (108, "ЖЮ"),
  (109, "ЩЉ"),
]
