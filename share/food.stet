// What a senior may eat. A form shows the message that follows each `where`.

// An amount of salt, and not of sodium.
pub type Grams = Decimal(2)

// The upper limit catches milligrams that were typed as grams.
pub type SaltLimit = Grams
  where 0 < it <= 200, "Enter the week's limit in grams, above 0 and up to 200."

pub type Ingredient = Text
  where not it.is_blank() and it.char_count() <= 60, "Keep each ingredient to 60 characters."

pub type Ingredients = List<Ingredient> where it.size <= 60, "List up to 60 ingredients."

// `salt_limit` is for a week's seven dinners together.
pub data Diet { excluded: Ingredients, salt_limit: SaltLimit }

// Writes an amount as it's said aloud, so 1.50 is "1.5 g".
pub fn in_grams(amount: Grams) -> Text {
  digits = "{amount}"
  "{digits.strip_suffix(".00") else digits.strip_suffix("0") else digits} g"
}

expect [in_grams(0), in_grams(0.05), in_grams(1.50), in_grams(10)]
  == ["0 g", "0.05 g", "1.5 g", "10 g"]
