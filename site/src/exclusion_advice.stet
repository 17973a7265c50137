// What the senior's form says about each exclusion, since a misspelled one would quietly catch
// nothing.
import locale
import widgets/dialog
import ../../share/exclusions {
  Matcher, advice_to_split, has_letter_or_digit, is_one_name, rules_out, rules_out_name,
}
import ../../share/food { Ingredients }
import ../../share/food_group { GroupNames }
import ../../share/senior { Profile }
import ../../src/group_board
import ../../src/menus

// `names_groups` has each group's first name, and `catches` has ingredients and dishes' names.
type Kind = refused(advice: Text) | names_groups(List<Text>) | catches(List<Text>) | unmatched

fn kind_of(exclusion: Str, groups: [GroupNames], ingredients: [Text], dish_names: [Text]) -> Kind {
  if why_refused(exclusion) is some(advice) { return :refused(advice) }
  word = Matcher([Text(exclusion)])
  named = groups.filter(names => Matcher(names).shares_food(word))
  if not named.is_empty() { return :names_groups(named.map(names => Text(names[0]))) }
  caught = ingredients.filter(ingredient => rules_out(exclusion, ingredient))
    + dish_names.filter(name => rules_out_name(exclusion, name))
  if caught.is_empty() { :unmatched } else { :catches(caught) }
}

// The server refuses these, whatever is on the menus.
fn why_refused(exclusion: Str) -> Text? {
  if not has_letter_or_digit(exclusion) {
    return "“{exclusion}” has no letter or digit. Please remove it."
  }

  if is_one_name(exclusion) { none } else { advice_to_split(exclusion) }
}

// A line for each exclusion.
pub view RuledOut(excluded: List<Text>, groups: List<GroupNames>) {
  live ingredients = Server.menus.ingredients()
  live dish_names = Server.menus.dish_names()

  (some(known), some(names)) = (@ingredients, @dish_names) else return

  for i, exclusion in excluded key i {
    match kind_of(exclusion, groups, known, names) {
      :refused(advice) => <small class="warning">{advice}</small>
      :names_groups(named) => <small class="muted">
        "“{exclusion}” names the food {if named.size == 1 { "group" } else { "groups" }} {locale.list(named)}, and rules out unchecked ingredients too."
      </small>
      :catches(caught) => <small class="muted">
        "“{exclusion}” rules out {caught.join(", ")}."
      </small>
      :unmatched => <small class="warning">
        "“{exclusion}” matches nothing on the menus so far. Check the spelling, or try a shorter word."
      </small>
    }
  }
}

// Returns whether to save. It only waits for the server if there may be something to ask.
pub fn ask_if_unmatched(saved: Ingredients, profile: Profile) -> Bool {
  added = profile.diet.excluded.filter(it => not saved.has(it) and why_refused(it) is none)
  if added.is_empty() { return true }
  ingredients = await Server.menus.ingredients()
  dish_names = await Server.menus.dish_names()
  groups = await Server.group_board.names()
  unmatched = added.filter(it => kind_of(it, groups, ingredients, dish_names) is :unmatched)
  if unmatched.is_empty() { return true }
  names = locale.list(unmatched.map(exclusion => "“{exclusion}”"), :disjunction)
  await dialog.confirm(
    "Nothing on the menus matches {names}. Save anyway?",
    detail: "That's fine for a food that hasn't been served yet. Otherwise check the spelling, and enter each food by itself.",
    accept: "Save anyway",
    decline: "Go back",
  )
}
