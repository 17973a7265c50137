# Reviews

## 2027-01-08, after "Same as last week"

I ran the built server with Chromium, and used scenes for what needs days to pass. I found one bug.

### Bug: Enter saves another food in place of the one that was typed
**Input.** Next week has a dish called Plain each day, and also Moussaka (eggplant, lamb) and Omelette (eggs, chives). Under Seniors, add a senior, type `egg` in "Excluded ingredients", press Enter, and Save. Use no arrow key, and click no suggestion.

**The right answer.** She excludes "egg" and isn't offered the Omelette, as happens after a comma. That's what the coordinator typed, and until the Enter the form itself says "“egg” rules out eggplant, eggs". SPEC.md says that no offered dish contains an excluded ingredient.

**What it did.** It saved "eggplant", the first suggestion, and offered her the Omelette. The suggestion is highlighted, and the chip and the line under it do show the other word. But nothing warns or asks, since that word matches the menu.

It happens in each field for foods, even when what was typed is itself a suggestion:

| Field | Typed, each with Enter | Saved | What followed |
|-|-|-|-|
| Excluded ingredients | `milk`, with both milk and coconut milk on the menu | coconut milk | She was offered Custard (milk, eggs). |
| Excluded ingredients | `peanut` | peanut butter | She was offered Kung pao (peanuts, chicken). |
| Excluded ingredients | `fish` | fish sauce | Her week was confirmed with Fish pie (white fish), and the kitchen counted it. |
| A dish's Ingredients | `rice`, `milk`, `butter` | rice, coconut milk, peanut butter | Those were cleared for dairy, so someone who excludes dairy was offered the rice pudding. |
| A group's Names, and its Foods | `fish`, and `egg` | fish sauce, and eggplant | The group was saved with neither word. |

Exclusions and recipes that are already saved may have been changed in this way, so a coordinator should read them over.

### For the owner to decide
I saw each of these. They look deliberate, but could hurt someone.
1. **Copying a finished week brings back its old recipes, with no notice.** Celery was added to this week's Soup, and last week's menu was then copied. Someone who excludes celery was offered that Soup. Should a copy say that a dish has since been corrected?
2. **A food that's only inside a longer word of a dish's name is missed.** Someone who excludes "fish" was offered Fishcakes (cod, potato). Her form didn't ask, since "fish" matched fish sauce in another dish.
3. **A near miss protects her from nothing, after one question.** "dairy products" doesn't name the group "dairy", "cow's milk" misses milk, and "geese" misses goose. After "Save anyway", she was offered those dishes.
4. **A missed call back costs her all seven dinners.** Friday's dish was removed late on the Sunday before. From Monday she had no portions at all. That week's sheet lists her as "No order", like someone who never ordered, and the Kitchen screen, which opens at next week, has no warning.
5. **A group's spelling can let her own food through.** She excluded "octopus", and a group named "octopuses" was added. Octopus counted as unchecked and not as in the group, so clearing all the unchecked ingredients put it on offer to her.
6. **Fractions and symbols don't count in a dish's name.** "Same as last week" gave "¼ roast chicken" for "½ roast chicken", and "Curry 🌶🌶🌶" for "Curry 🌶". Nor can one day have both. The ticket only leaves out capitals, accents and punctuation. What she gets still fits her diet.
7. **One senior can be entered twice,** as with the phones "020 7946 0001" and "+44 20 7946 0001".

### What else I tried, and found right
- "Same as last week": 240 random presses against a separate model, with exclusions, tight limits and earlier picks. Also 16 presses at once, a kill and a restart, and a screen left open past Sunday midnight.
- Double clicks on that button, and on a Sunday dish that lies where "Confirm the week" then appears.
- A visitor, a volunteer on coordinators' calls, a disabled volunteer, and a coordinator who invites an admin's address.
- 35 pairs of exclusion and ingredient, in several scripts. Pasted lists, and salt typed as "1,5" or "0.125". The only misses were of the kinds that README.md warns of.
- A new exclusion and a lower limit in a week under way, and a pause during a call.
- Printing the packing list for 300 seniors, which has every row.
- 300 seniors and 15 groups. A coordinator's save slows by about 0.2 s for each week that they've all confirmed ahead, and took 9 s with 46 such weeks.
