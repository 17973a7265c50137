// `Needs` sorts her exclusions into words and groups, and loses none of them.
part of needs

spec fn are_her_words(words: [Text], diet: Diet, groups: [FoodGroup]) -> Bool {
  opaque

  every word: Text {
    words.has(word) == (excludes(diet, word) and not names_a_group(word, groups))
  }
}

spec fn are_her_groups(excluded: [ExcludedGroup], diet: Diet, groups: [FoodGroup]) -> Bool {
  opaque

  are_named = every hers in excluded {
    groups.has(hers.checker.group) and has_her_words(hers, diet)
  }

  are_named and every group in groups { is_kept_if_named(group, diet, excluded) }
}

spec fn has_her_words(hers: ExcludedGroup, diet: Diet) -> Bool {
  every word: Text {
    hers.words.foods.has(word) == (excludes(diet, word) and is_named_by(hers.checker.group, word))
  }
}

spec fn is_kept_if_named(group: FoodGroup, diet: Diet, excluded: [ExcludedGroup]) -> Bool {
  every word: Text {
    if excludes(diet, word) and is_named_by(group, word) {
      any hers in excluded { hers.checker.group == group }
    }
  }
}

spec fn excludes(diet: Diet, word: Str) -> Bool {
  any exclusion in diet.excluded { exclusion == word }
}

proof fn goes_by_her_exclusions(needs: Needs, dish: Dish) {
  spec passes_words = every word in needs.words.foods { passes_word(word, dish.recipe) }
  spec passes_groups = every group in needs.groups {
    every word in group.words.foods { passes_group(group.checker.group, word, dish.recipe) }
  }

  claim needs.are_met_by(dish) == (passes_words and passes_groups)

  spec groups = groups_of(needs.checkers)
  unfold are_her_words(needs.words.foods, needs.diet, groups)
  unfold are_her_groups(needs.groups, needs.diet, groups)
  unfold has_nothing_excluded(needs.diet, groups, dish)
  prove every exclusion in needs.diet.excluded { excludes(needs.diet, exclusion) }
  prove passes_words == every exclusion in needs.diet.excluded {
    names_a_group(exclusion, groups) or passes_word(exclusion, dish.recipe)
  }

  prove passes_groups == every group in groups {
    every exclusion in needs.diet.excluded {
      if is_named_by(group, exclusion) { passes_group(group, exclusion, dish.recipe) }
    }
  }
}
