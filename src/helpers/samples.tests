// The dates, food and people that the tests share. These are plain values, and need no server.
import time { Date }
import ../../share/food { Diet, Dish, DishSalt, Ingredient, Menu, Recipe }
import ../../share/senior { Profile }
import ../../share/weeks { Day, Week }

pub fn march(day: Int) -> Week { Date { year: 2027, month: 3, day } }

// A scene starts on Monday, March 1.
pub const next_week: Week = march(8)
pub const week_after: Week = march(15)

// Splits a list at its commas.
pub fn split_foods(typed: Str) -> List<Ingredient> {
  typed.split(',').list().filter(word => not word.is_blank()).map(word => Ingredient(word.trim()))
}

pub fn recipe(name: Str, salt: DishSalt, ingredients: Str = "carrots") -> Recipe {
  Recipe { name, salt, ingredients: split_foods(ingredients) }
}

fn dish(day: Day, name: Str, salt: DishSalt, ingredients: Str) -> Dish {
  Dish { id: name, day, recipe: recipe(name, salt, ingredients) }
}

// Edith can't have the fish or the peanuts. That leaves her a 1 g dish on each day, so her lightest
// week has 7 g, and she has 2 g to spare.
pub fn sample_menu() -> Menu {
  Menu {
    dishes: [
      dish(0, "Lentil soup", 1.00, "red lentils, carrots, celery, onion"),
      dish(0, "Baked ham", 2.50, "ham, potatoes, parsley, milk"),
      dish(0, "Fish pie", 0.80, "white fish, potatoes, milk, peas"),
      dish(1, "Cheese omelette", 1.00, "eggs, cheddar, chives"),
      dish(1, "Beef stew", 1.50, "beef, carrots, onion, barley"),
      dish(1, "Sausage and mash", 1.60, "pork, wheat, potatoes, butter"),
      dish(2, "Mushroom risotto", 1.00, "rice, mushrooms, butter"),
      dish(2, "Chicken satay", 0.60, "chicken, Peanut butter, rice"),
      dish(3, "Shepherd's pie", 1.00, "lamb, potatoes, peas"),
      dish(3, "Macaroni cheese", 1.90, "wheat pasta, cheddar, milk"),
      dish(4, "Vegetable curry", 1.00, "chickpeas, spinach, tomatoes, rice"),
      dish(4, "Fishcakes", 0.50, "whitefish, potatoes, eggs"),
      dish(5, "Stuffed peppers", 1.00, "peppers, rice, tomatoes"),
      dish(5, "Corned beef hash", 3.10, "corned beef, potatoes, onion"),
      dish(6, "Roast chicken", 1.00, "chicken, potatoes, green beans"),
      dish(6, "Nut roast", 1.20, "walnuts, peanuts, lentils, eggs"),
    ],
  }
}

// Each of these has 1 g of salt.
pub const plain_week: [Str] = [
  "Lentil soup", "Cheese omelette", "Mushroom risotto", "Shepherd's pie", "Vegetable curry",
  "Stuffed peppers", "Roast chicken",
]

pub fn edith() -> Profile {
  Profile {
    name: "Edith Marsh",
    phone: "555-0101",
    tips: "Let it ring a long time.",
    diet: Diet { excluded: ["Fish", "peanuts"], salt_limit: 9.00 },
  }
}

pub fn walter() -> Profile {
  Profile {
    name: "Walter Okafor",
    phone: "555-0102",
    diet: Diet { excluded: [], salt_limit: 20.00 },
  }
}
