// Dishes, and what a senior may eat. A form shows the message that follows each `where`.
import ./weeks { Day }

// An amount of salt, and not of sodium.
pub type Grams = Decimal(2)

// The upper limits catch milligrams that were typed as grams.
pub type DishSalt = Grams where 0 <= it <= 30, "Enter a portion's salt in grams, from 0 to 30."

pub type SaltLimit = Grams
  where 0 < it <= 200, "Enter the week's limit in grams, above 0 and up to 200."

pub type Ingredient = Text
  where not it.is_blank() and it.char_count() <= 60, "Keep each ingredient to 60 characters."

pub type Ingredients = List<Ingredient> where it.size <= 60, "List up to 60 ingredients."

// `salt_limit` is for a week's seven dinners together.
pub data Diet { excluded: Ingredients, salt_limit: SaltLimit }

pub type DishName = Text
  where not it.is_blank() and it.char_count() <= 80, "Name the dish, in up to 80 characters."

// A dish with no ingredients would get past every exclusion.
pub data Recipe { name: DishName, ingredients: Ingredients, salt: DishSalt }
  where not ingredients.is_empty(), "List the dish's ingredients."

// A recipe on one day's menu.
pub data Dish { key id: Text, day: Day, recipe: Recipe }

// One week's dishes.
pub data Menu { dishes: List<Dish> = [] }

// Any more would be too many to read out over the phone.
pub const most_dishes_a_day = 6

pub fn Menu.on(self, day: Int) -> List<Dish> { @dishes.filter(dish => dish.day == day) }

// A pick names its dish by id, so two dishes that shared one would both be cooked for her.
pub fn Menu.has_distinct_ids(self) -> Bool {
  every j, later in @dishes {
    every i in 0..j { @dishes[i].id != later.id }
  }
}

// Whether the two differ in nothing but their recipes.
pub fn Menu.has_same_places(self, other: Menu) -> Bool {
  @dishes.size == other.dishes.size and every i, dish in @dishes {
    dish.id == other.dishes[i].id and dish.day == other.dishes[i].day
  }
}

// Writes an amount as it's said aloud, so 1.50 is "1.5 g".
pub fn in_grams(amount: Grams) -> Text {
  digits = "{amount}"
  "{digits.strip_suffix(".00") else digits.strip_suffix("0") else digits} g"
}

expect [in_grams(0), in_grams(0.05), in_grams(1.50), in_grams(10)]
  == ["0 g", "0.05 g", "1.5 g", "10 g"]
