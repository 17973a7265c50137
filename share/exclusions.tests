import unicode
import ./food { Diet, Dish, Ingredients, Recipe }
import ./needs { Needs, allowed }

test "an exclusion is found however either side is written" {
  (exclusion, ingredient) = each(
    ("peanuts", "Peanut butter"),
    (" EGG ", "eggs"),
    ("nuts", "walnut oil"),
    ("milk", "buttermilk"),
    ("tomatoes", "tomato paste"),
    ("peaches", "peach"),
    ("radishes", "radish"),
    ("anchovies", "anchovy paste"),
    ("strawberry", "strawberries"),
    ("berries", "berry"),
    ("cookies", "cookie crumbs"),
    ("bay leaves", "bay leaf"),
    ("bay leaf", "bay leaves"),
    ("olives", "olive oil"),
    ("creme fraiche", "Crème fraîche"),
    ("豆腐", "豆腐"),
    ("soy beans", "soybean oil"),
    ("pine-nuts", "pine\u{a0}nuts"),
  )

  expect rules_out(exclusion, ingredient)
}

test "an exclusion leaves other foods alone" {
  (exclusion, ingredient) = each(
    ("soy", "sorrel"),
    ("peanut butter", "butter"),
    ("chives", "chicken"),
    ("beef", "beets"),
    ("chillies", "chicken"),
    ("chillies", "chilled cream"),
    ("pies", "spinach"),
    ("cookies", "cooking oil"),
    ("豆腐", "rice"),
    ("ปู", "ปลา"),          // Crab and fish. A vowel sign is part of the spelling.
    ("dairy", "cheddar"),  // That takes a food group.
  )

  expect not rules_out(exclusion, ingredient)
}

test "the plural of chilli rules out the singular" {
  (exclusion, ingredient) = each(
    ("chillies", "chilli"),
    ("chillies", "chilli powder"),
    ("chilies", "chili"),
    ("chilies", "Chili flakes"),
  )

  expect rules_out(exclusion, ingredient)
}

test "a stray mark on either side doesn't hide an ingredient" {
  (exclusion, ingredient) = each(
    ("eggs.", "eggs"),
    ("goats cheese", "goat's cheese"),
    ("goat's cheese", "goat’s cheese"),
    ("M.S.G.", "MSG"),
    ("MSG", "M.S.G."),
    ("milk\u{200b}", "milk"),
  )

  expect rules_out(exclusion, ingredient)
}

test "a letter is the same whether it's stored whole or in pieces" {
  whole = each("땅콩", "우유", "エビ", "そば", "crème", "яйцо")
  pieces = unicode.nfd(whole)
  expect pieces != whole and rules_out(whole, pieces) and rules_out(pieces, whole)
}

test "a dash or a lone s doesn't rule out everything" {
  expect not rules_out(each("-", "?", "s", "'s"), "rice")
}

// ## Singular and plural

// Each way of making a plural that's promised.
const foods: [(Str, Str)] = [
  ("egg", "eggs"),
  ("olive", "olives"),
  ("pie", "pies"),
  ("cookie", "cookies"),
  ("quiche", "quiches"),
  ("sloe", "sloes"),
  ("tomato", "tomatoes"),
  ("peach", "peaches"),
  ("radish", "radishes"),
  ("berry", "berries"),
  ("jelly", "jellies"),
  ("chili", "chilies"),
  ("chilli", "chillies"),
  ("leaf", "leaves"),
]

test "a food is ruled out in the singular or the plural, within any longer name" (
  before: Text,
  kind: Text,
  after: Text,
) {
  for (singular, plural) in foods {
    for excluded in [singular, plural] {
      for listed in [singular, plural] {
        ingredient = "{before} {kind} {listed} {after}"
        expect rules_out(excluded, ingredient)
        expect rules_out("{kind} {excluded}", ingredient)
      }
    }
  }
}

// ## A dish's name

fn is_kept_from(exclusion: Str, name: Str, ingredient: Str = "water") -> Bool {
  dish = Dish { id: "dish", day: 0, recipe: Recipe { name, ingredients: [ingredient], salt: 1 } }
  allowed(Needs(Diet { excluded: [exclusion], salt_limit: 20 }, []), [dish]).is_empty()
}

test "an exclusion counts in a name as whole words, unless the next is free" {
  for (exclusion, name, is_ruled_out) in [
    ("fish", "Fish pie", true),
    ("fish", "Fish-free pie with fish sauce", true),
    ("fish", "Fish-free pie", false),
    ("fish", "Fishcakes", false),
    ("egg", "Scrambled EGGS", true),
    ("egg", "Veggie burger", false),
    ("nuts", "Nut roast", true),
    ("nuts", "Nut free roast", false),
    ("nuts", "Butternut soup", false),
    ("goats cheese", "Goat's cheese tart", true),
    ("tomato", "Stuffed tomatoes", true),
    ("mangos", "Sliced mangoes", true),
    ("octopus", "Baby octopuses", true),
    ("soy beans", "Soybean stew", true),
    ("M.S.G.", "Noodles with MSG", true),
    ("creme fraiche", "Cre\u{300}me fraîche tart", true),
    ("땅콩", unicode.nfd("땅콩 조림"), true),
    ("-", "Shepherd's pie", false),  // An earlier release may have saved a dash.
    ("fish", "???", false),
    // README.md says that the rule stops here.
    ("egg", "Egg and nut free cake", true),
    ("chicken", "Chicken, free range", false),
    ("豆腐", "麻婆豆腐", false),
  ] {
    expect is_kept_from(exclusion, name) == is_ruled_out
  }

  expect is_kept_from("nuts", "Nut-free roast", ingredient: "walnuts")
}

test "the reason has the ingredients, and the name where they don't account for it" {
  recipe = Recipe { name: "Fish and egg pie", ingredients: ["cod", "eggs", "milk"], salt: 1 }
  cases: [(Ingredients, Text?)] = [
    (["ham"], none),
    (["fish"], "“fish” in its name"),
    (["fish", "pies"], "“fish”, “pies” in its name"),
    (["egg", "milk"], "eggs, milk"),
    (["fish", "milk"], "milk, and “fish” in its name"),
  ]
  for (excluded, reason) in cases {
    expect Needs(Diet { excluded, salt_limit: 20 }, [])
        .objection(Dish { id: "pie", day: 0, recipe })
      == reason
  }
}

type Food = Int where 0 <= it < 14
type NameWord = singular | plural | within_word | starting_word | green | free | other
type Gap = space | hyphen | apostrophe | comma | dash

test "a name rules a dish out just if it has the food's whole words, and not before free" (
  food: Food,
  is_plural: Bool,
  is_green: Bool,
  drawn: [(NameWord, Gap, Bool); 5],
) {
  (singular, plural) = foods[food]
  var name = "", has_it = false
  for i, part in drawn {
    (kind, gap, is_capital) = part
    word: Text = match kind {
      :singular => singular
      :plural => plural
      :within_word => "big{singular}"
      :starting_word => "{plural}2"
      :green => "gréen"
      :free => "free"
      :other => "freezer"
    }

    name.add(if is_capital { word.upper_ascii() } else { word })
    name.add([" ", "-", "’", ", ", " — "][Int(gap)])
    if kind is :singular | :plural
        and (not is_green or (i > 0 and drawn[i - 1].0 is :green))
        and drawn.get(i + 1)?.0 != some(:free) {
      has_it = true
    }
  }

  exclusion = "{if is_green { "green " } else { "" }}{if is_plural { plural } else { singular }}"
  expect is_kept_from(exclusion, name) == has_it
}

// ## Punctuation

// All of Unicode's punctuation, symbols, spaces and invisible characters.
fn every_mark() -> List<Char> {
  categories = ["P", "S", "Z", "Cc", "Cf", "Me", "No"]
  var ranges = categories.flat_map(name => unicode.category_ranges(name) else panic("it's known"))
  ranges.extend([0x2b9, 0x2ff])    // apostrophes and ticks, which Unicode calls letters
  ranges.extend([0x3164, 0x3164])  // a blank, which it does too
  ranges.extend([0xfe00, 0xfe0f])  // what follows an emoji
  var marks = List<Char>()
  for range in ranges.chunks(2) {
    for code in range[0]..=range[1] {
      marks.push(Char.of(u32(code)) else panic("it's a character"))
    }
  }

  marks
}

fn punctuated(name: Str, mark: Char) -> Text {
  var text = "{mark}"
  for letter in name.chars { text.add("{letter}{mark}") }
  text
}

test "no mark changes what's ruled out, on either side or anywhere in a word" {
  for mark in every_mark() {
    for (exclusion, ingredient, is_ruled_out) in [
      ("berries", "berry jam", true),
      ("E220", "e220", true),
      ("E220", "E221", false),
    ] {
      expect rules_out(punctuated(exclusion, mark), ingredient) == is_ruled_out
      expect rules_out(exclusion, punctuated(ingredient, mark)) == is_ruled_out
    }
  }
}

// Otherwise "creme" could miss "crème", since each is simplified in a different way.
test "an ASCII name is simplified just as any other is" {
  for first in 0..128 {
    for second in 0..128 {
      name = [u8(first), u8(second)].utf8_lossy()
      expect simplified(name) == simplified_in_any_script(name)
      expect simplified("{name}é{name}") == simplified("{name}e{name}")
    }
  }
}

// ## Several foods in one exclusion

test "a mark between two foods makes them two names, unless a name may have it" {
  for mark in every_mark() {
    expect is_one_name("{mark}Eggs{mark}")
    if not is_one_name("eggs{mark}milk") { continue }
    expect " \u{a0}-‐‑'‘’ʼ.%".contains("{mark}") or unicode.is_default_ignorable(mark)
  }
}

test "a food's own marks don't make it two names" {
  name = each(
    "M.S.G.",
    "goat’s cheese",
    "St. John's wort",
    "self-raising flour",
    "2% milk",
    "Crème fraîche",
    "cre\u{300}me",
    "pea\u{ad}nuts",
    "豆腐",
    "मूंगफली",
  )

  expect is_one_name(name)
}

// ## Ruling out too much

// Any ending that's swapped for another is made of these letters.
type Key = Int where 0 <= it < 14
const keys = "cefhilosvy -.'"

test "an exclusion never rules out a name that lacks its first letter" (typed: List<Key>) {
  exclusion = typed.map(key => keys[key]).utf8_lossy()
  first = exclusion.bytes.first_where(byte => byte is 'a'..='z')
  for ingredient in ["rice", "olives", "anchovies", "fish", "soy", "water"] {
    if rules_out(exclusion, ingredient) { expect first is some(letter) and ingredient.has(letter) }
  }
}

// ## Ruling out less than before

// Saved exclusions were checked against this rule, so whatever it caught has to stay caught.
fn first_release_ruled_out(exclusion: Str, ingredient: Str) -> Bool {
  [word, text] = [exclusion, ingredient].map(
    name => text_search.fold(unicode.trim(name))
      .replace(" ", "")
      .replace("\u{a0}", "")
      .replace("-", "")
  ) else never
  swaps = [
    ("", ""), ("s", ""), ("oes", "o"), ("ches", "ch"), ("shes", "sh"), ("ies", "y"), ("y", "ies"),
    ("ves", "f"), ("f", "ves"),
  ]
  swaps.any(((from, to)) => word.strip_suffix(from) is some(stem) and text.contains("{stem}{to}"))
}

test "a food rules out all that it did in the first release" (before: Text, after: Text) {
  tails = [
    "", "s", "o", "oes", "ch", "ches", "sh", "shes", "y", "ie", "ies", "f", "ves", "'s", "s.",
  ]
  for excluded in tails {
    for listed in tails {
      exclusion = "{before}jell{excluded}"
      ingredient = "{before}jell{listed}{after}"
      if first_release_ruled_out(exclusion, ingredient) { expect rules_out(exclusion, ingredient) }
    }
  }
}
