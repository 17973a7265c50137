// The people and the food that the tests share.
import ../share/food { Diet }
import ../share/senior { Profile }

pub fn edith() -> Profile {
  Profile {
    name: "Edith Marsh",
    phone: "555-0101",
    tips: "Let it ring a long time.",
    diet: Diet { excluded: ["Fish", "peanuts"], salt_limit: 9.00 },
  }
}

pub fn walter() -> Profile {
  Profile {
    name: "Walter Okafor",
    phone: "555-0102",
    diet: Diet { excluded: [], salt_limit: 20.00 },
  }
}
