// What an exclusion's words match in a dish. Both are typed by hand, and hiding a harmless dish is
// far better than offering a harmful one. So an exclusion counts wherever it appears in an
// ingredient, singular or plural, and "nuts" rules out walnuts and nutmeg alike. In a dish's name
// it only counts as whole words, so that "nuts" leaves Butternut soup alone.
import text_search
import unicode

pub fn rules_out(exclusion: Str, ingredient: Str) -> Bool {
  claim if exclusion == ingredient { result }
  claim if has_letter_or_digit(ingredient) and not has_letter_or_digit(exclusion) { not result }

  // It's caught inside a longer name, in the singular or the plural, and nothing else is.
  claim if has_letter_or_digit(exclusion) {
    result == is_named_in(simplified(exclusion), simplified(ingredient))
  }

  // In ASCII, that's so whatever the capitals, spaces and punctuation. The rest is only tested.
  claim if exclusion.bytes.is_ascii()
      and ingredient.bytes.is_ascii()
      and plain_letters(exclusion).size > 0 {
    result == is_named_in(plain_letters(exclusion), plain_letters(ingredient))
  }

  mentions(ingredient, spellings(exclusion))
}

pub fn rules_out_name(exclusion: Str, name: Str) -> Bool {
  claim result == is_in_name(exclusion, name)

  forms = with_plurals(spellings(exclusion))
  phrases_in(name).any(phrase => forms.has(phrase))
}

pub fn has_letter_or_digit(name: Str) -> Bool { not simplified(name).is_empty() }

// Marks don't count in a match, so "eggs/milk" would be one long name that catches neither food.
pub fn is_one_name(exclusion: Str) -> Bool {
  parts = unicode.split_where(exclusion, character => not belongs_in_name(character))
  parts.count(part => has_letter_or_digit(part)) <= 1
}

pub fn advice_to_split(exclusion: Str) -> Text {
  "“{exclusion}” would be read as one long name. Enter each food by itself, with no marks or notes."
}

fn belongs_in_name(character: Char) -> Bool {
  match character {
    ' ' | '\u{a0}' | '-' | '\u{2010}' | '\u{2011}' => true  // pine nuts, self-raising flour
    '\'' | '‘' | '’' | '\u{2bc}' | '.' | '%' => true        // goat's cheese, M.S.G., 2% milk
    else => is_letter_or_digit(character) or unicode.is_default_ignorable(character)
  }
}

// Several exclusions or foods, with their spellings worked out just once.
pub type Matcher {
  pub readonly foods: List<Text>,
  letters: List<Text>,
  words: List<Text>,
  forms: Set<Text>,
}
  claim @letters.size == @foods.size and every i, food in @foods { @letters[i] == simplified(food) }
  claim every ingredient: Text {
    mentions(ingredient, @words) == any food in @foods { rules_out(food, ingredient) }
  }
  claim every phrase: Text {
    @forms.has(phrase) == any food in @foods { is_form_of(food, phrase) }
  }

pub fn Matcher.new(foods: [Text]) -> Matcher {
  claim result.foods == foods

  words = foods.flat_map(food => spellings(food))
  Matcher { foods, letters: foods.map(food => simplified(food)), words, forms: with_plurals(words) }
}

pub fn Matcher.catches(self, ingredient: Str) -> Bool {
  claim result == any food in @foods { rules_out(food, ingredient) }

  mentions(ingredient, @words)
}

// A dish's name, with its runs of words found just once.
pub type SplitName { pub readonly text: Text, phrases: List<Text> }
  claim @phrases == phrases_in(@text)

pub fn SplitName.new(text: Str) -> SplitName {
  claim result.text == text

  SplitName { text, phrases: phrases_in(text) }
}

pub fn Matcher.catches_name(self, name: SplitName) -> Bool {
  claim result == any food in @foods { is_in_name(food, name.text) }

  name.phrases.any(phrase => @has_form(phrase))
}

// Whether these simplified words are just one of the foods, in the singular or the plural.
pub fn Matcher.has_form(self, phrase: Str) -> Bool {
  claim result == any food in @foods { is_form_of(food, phrase) }

  @forms.has(phrase)
}

pub fn Matcher.shares_food(self, other: Matcher) -> Bool {
  claim result == any mine in @foods {
    any theirs in other.foods { is_same_food(mine, theirs) }
  }

  @has_form_in(other) or other.has_form_in(self)
}

fn Matcher.has_form_in(self, other: Matcher) -> Bool {
  claim result == any mine in @foods {
    any theirs in other.foods { is_typed_form_of(mine, theirs) }
  }

  prove every i, theirs in other.foods {
    @has_form(other.letters[i]) == any mine in @foods { is_typed_form_of(mine, theirs) }
  }

  other.letters.any(name => @has_form(name))
}

// A whole word has to match to its end, so here the plurals that only add letters are spelled out.
fn with_plurals(words: [Text]) -> Set<Text> {
  claim every form: Text {
    result.has(form) == any word in words { is_or_adds_plural(form, word) }
  }

  var forms = Set<Text>()
  for done, word in words {
    invariant every form: Text {
      forms.has(form) == any earlier in words[..done] { is_or_adds_plural(form, earlier) }
    }

    if word.is_empty() { continue }
    _ = forms.add(word)
    _ = forms.add("{word}s")
    _ = forms.add("{word}es")
  }

  forms
}

// Each run of the name's words that isn't followed by "free", put together without its spaces.
fn phrases_in(name: Str) -> List<Text> {
  var phrases = List<Text>()
  words = words_in(name)
  for start in 0..words.size {
    var phrase = ""
    for last in start..words.size {
      phrase.add(words[last])
      if words.get(last + 1) != "free" { phrases.push(copy phrase) }
    }
  }

  phrases
}

// Every text contains the empty word, so that one has to match the whole ingredient.
fn mentions(ingredient: Str, words: [Text]) -> Bool {
  text = simplified(ingredient)
  words.any(word => if word.is_empty() { text.is_empty() } else { text.contains(word) })
}

// Just the letters and digits, without capitals or accents, so that "Goat's milk" is "goatsmilk".
pub fn simplified(name: Str) -> Text {
  claim if name.bytes.is_ascii() { result == plain_letters(name) }

  // Most names are ASCII, and a proof can't follow one through Unicode's tables.
  if not name.bytes.is_ascii() { return simplified_in_any_script(name) }
  letters = name.lower_ascii().bytes.filter(byte => byte is 'a'..='z' | '0'..='9')
  prove letters == plain_letters(name)
  letters.utf8_lossy()
}

// Each run of letters and digits, simplified, so that "Goat's milk" has "goat", "s" and "milk".
fn words_in(name: Str) -> List<Text> {
  parts =
    unicode.split_where(text_search.fold(name), character => not is_letter_or_digit(character))
  parts.filter(part => not part.is_empty()).map(part => unicode.nfc(part))
}

fn simplified_in_any_script(name: Str) -> Text {
  folded = text_search.fold(name)
  letters = unicode.split_where(folded, character => not is_letter_or_digit(character)).join("")
  unicode.nfc(letters)  // Pasted Korean or Japanese may have each letter in pieces.
}

fn is_letter_or_digit(character: Char) -> Bool {
  match character {
    'a'..='z' | '0'..='9' => true   // Most are, and this saves looking them up.
    '\u{2b9}'..='\u{2ff}' => false  // Unicode calls these apostrophes and ticks letters.
    else => unicode.is_word_char(character)
      and not unicode.is_default_ignorable(character)
      and unicode.mark_category(character) != some(:enclosing_mark)
  }
}

// The word, and what it may be in the singular or the plural. A plural that only adds letters
// contains the word already.
fn spellings(exclusion: Str) -> List<Text> {
  claim result.has(simplified(exclusion))
  claim every ending in endings {
    if has_ending(simplified(exclusion), ending.0) {
      any spelling in result {
        spelling == swapped(simplified(exclusion), ending.0, ending.1)
      }
    }
  }

  claim every spelling in result {
    spelling == simplified(exclusion) or any ending in endings {
      has_ending(simplified(exclusion), ending.0)
        and spelling == swapped(simplified(exclusion), ending.0, ending.1)
    }
  }

  word = simplified(exclusion)
  var found: List<Text> = [word]
  for ending in endings {
    if word.strip_suffix(ending.0) is some(stem) and not stem.is_empty() {
      found.push("{stem}{ending.1}")
    }
  }

  found
}

const endings: [(Str, Str)] = [
  ("s", ""),
  ("oes", "o"),
  ("ches", "ch"),
  ("shes", "sh"),
  ("lies", "li"),  // Not any "ies", or "pies" would rule out spinach, and "cookies" cooking oil.
  ("ies", "y"),
  ("y", "ies"),
  ("ves", "f"),
  ("f", "ves"),
]

// ## What the claims mean

spec fn plain_letters(name: [u8]) -> [u8] {
  name.lower_ascii().filter(byte => 'a' <= byte <= 'z' or '0' <= byte <= '9')
}

// README.md's rule, which is written apart from `endings` so that a slip there is noticed. A plural
// that only adds letters contains the word itself.
spec fn is_named_in(word: [u8], text: [u8]) -> Bool {
  text.contains(word)
    or has_as(text, word, "s", "")       // eggs
    or has_as(text, word, "oes", "o")    // tomatoes
    or has_as(text, word, "ches", "ch")  // peaches
    or has_as(text, word, "shes", "sh")  // radishes
    or has_as(text, word, "lies", "li")  // chillies
    or has_as(text, word, "ies", "y")    // berries
    or has_as(text, word, "y", "ies")
    or has_as(text, word, "ves", "f")  // leaves
    or has_as(text, word, "f", "ves")
}

spec fn has_as(text: [u8], word: [u8], ending: [u8], other: [u8]) -> Bool {
  has_ending(word, ending) and text.contains(swapped(word, ending, other))
}

spec fn has_ending(word: [u8], ending: [u8]) -> Bool {
  word.size > ending.size and word.ends_with(ending)
}

spec fn swapped(word: [u8], ending: [u8], other: [u8]) -> [u8] {
  word[..max(0, word.size - ending.size)] + other
}

// `rules_out` holds `spellings` to the plurals above. Finding a name's phrases is only tested.
pub spec fn is_in_name(exclusion: Str, name: Str) -> Bool {
  opaque

  any phrase in phrases_in(name) { is_form_of(exclusion, phrase) }
}

pub spec fn is_same_food(one: Str, other: Str) -> Bool {
  is_typed_form_of(one, other) or is_typed_form_of(other, one)
}

spec fn is_typed_form_of(food: Str, typed: Str) -> Bool {
  opaque

  is_form_of(food, simplified(typed))
}

spec fn is_form_of(exclusion: Str, phrase: Str) -> Bool {
  opaque

  any word in spellings(exclusion) { is_or_adds_plural(phrase, word) }
}

spec fn is_or_adds_plural(form: Str, word: Str) -> Bool {
  not word.is_empty() and (form == word or form == "{word}s" or form == "{word}es")
}

// The claims about a group that she excludes would say nothing if no two foods were the same.
pub proof fn capitals_and_marks_make_no_other_food(one: Str, other: Str) {
  claim if spellings(one) returns _
      and has_letter_or_digit(one)
      and simplified(one) == simplified(other) {
    is_same_food(one, other)
  }
}
