# Reviews

The three bugs below have since been fixed. So have the first review's point 4, and the second's points 5 and 6.

## 2027-01-08, after "Same as last week"

I ran the built server with Chromium, and used scenes for what needs days to pass. I found one bug.

### Bug: Enter saves another food in place of the one that was typed
**Input.** Next week has a dish called Plain each day, and also Moussaka (eggplant, lamb) and Omelette (eggs, chives). Under Seniors, add a senior, type `egg` in "Excluded ingredients", press Enter, and Save. Use no arrow key, and click no suggestion.

**The right answer.** She excludes "egg" and isn't offered the Omelette, as happens after a comma. That's what the coordinator typed, and until the Enter the form itself says "“egg” rules out eggplant, eggs". SPEC.md says that no offered dish contains an excluded ingredient.

**What it did.** It saved "eggplant", the first suggestion, and offered her the Omelette. The suggestion is highlighted, and the chip and the line under it do show the other word. But nothing warns or asks, since that word matches the menu.

It happens in each field for foods, even when what was typed is itself a suggestion:

| Field | Typed, each with Enter | Saved | What followed |
|-|-|-|-|
| Excluded ingredients | `milk`, with both milk and coconut milk on the menu | coconut milk | She was offered Custard (milk, eggs). |
| Excluded ingredients | `peanut` | peanut butter | She was offered Kung pao (peanuts, chicken). |
| Excluded ingredients | `fish` | fish sauce | Her week was confirmed with Fish pie (white fish), and the kitchen counted it. |
| A dish's Ingredients | `rice`, `milk`, `butter` | rice, coconut milk, peanut butter | Those were cleared for dairy, so someone who excludes dairy was offered the rice pudding. |
| A group's Names, and its Foods | `fish`, and `egg` | fish sauce, and eggplant | The group was saved with neither word. |

Exclusions and recipes that are already saved may have been changed in this way, so a coordinator should read them over.

### For the owner to decide
I saw each of these. They look deliberate, but could hurt someone.
1. **Copying a finished week brings back its old recipes, with no notice.** Celery was added to this week's Soup, and last week's menu was then copied. Someone who excludes celery was offered that Soup. Should a copy say that a dish has since been corrected?
2. **A food that's only inside a longer word of a dish's name is missed.** Someone who excludes "fish" was offered Fishcakes (cod, potato). Her form didn't ask, since "fish" matched fish sauce in another dish.
3. **A near miss protects her from nothing, after one question.** "dairy products" doesn't name the group "dairy", "cow's milk" misses milk, and "geese" misses goose. After "Save anyway", she was offered those dishes.
4. **A missed call back costs her all seven dinners.** Friday's dish was removed late on the Sunday before. From Monday she had no portions at all. That week's sheet lists her as "No order", like someone who never ordered, and the Kitchen screen, which opens at next week, has no warning.
5. **A group's spelling can let her own food through.** She excluded "octopus", and a group named "octopuses" was added. Octopus counted as unchecked and not as in the group, so clearing all the unchecked ingredients put it on offer to her.
6. **Fractions and symbols don't count in a dish's name.** "Same as last week" gave "¼ roast chicken" for "½ roast chicken", and "Curry 🌶🌶🌶" for "Curry 🌶". Nor can one day have both. The ticket only leaves out capitals, accents and punctuation. What she gets still fits her diet.
7. **One senior can be entered twice,** as with the phones "020 7946 0001" and "+44 20 7946 0001".

### What else I tried, and found right
- "Same as last week": 240 random presses against a separate model, with exclusions, tight limits and earlier picks. Also 16 presses at once, a kill and a restart, and a screen left open past Sunday midnight.
- Double clicks on that button, and on a Sunday dish that lies where "Confirm the week" then appears.
- A visitor, a volunteer on coordinators' calls, a disabled volunteer, and a coordinator who invites an admin's address.
- 35 pairs of exclusion and ingredient, in several scripts. Pasted lists, and salt typed as "1,5" or "0.125". The only misses were of the kinds that README.md warns of.
- A new exclusion and a lower limit in a week under way, and a pause during a call.
- Printing the packing list for 300 seniors, which has every row.
- 300 seniors and 15 groups. A coordinator's save slows by about 0.2 s for each week that they've all confirmed ahead, and took 9 s with 46 such weeks.

## 2027-01-08, a second review

I looked where the review above didn't, again with the built server, Chromium and scenes. I found two small bugs. No code has changed since that review, so its bug is still open, and is worse than either.

### Bug: a long name is printed over Monday's dinner on the packing list
**Input.** Confirm next week for Maria Konstantinopoulos with Chicken korma on Monday, and for Lakshmi Balasubramanian with Peanut noodles. Do the same for two seniors called Mary Smith, with the phones +447700900123 and +447700900456. Open Kitchen, choose "Who gets what", and print it on upright A4.

**The right answer.** Each name and dinner can be read, since the kitchen packs from this paper. NOTES.md says that the phone is there to tell two seniors of one name apart.

**What it did.** The names ran into Monday's column, and the two texts were printed on top of each other. "korma" couldn't be read in Maria's row, and half of "noodles" was covered in Lakshmi's. Each Mary Smith's last two digits were under her dinner. "Papadopoulos" was long enough to touch it. The screen has no overlap, so nothing shows before printing. Printing sideways was fine.

### Bug: an exclusion with no comma after it is lost on leaving, with no question
**Input.** Go from Calls to Seniors, and press Edit for Rose. Type `chicken` in "Excluded ingredients", with no comma, and stay in that field. Then go Back in the browser, or reload.

**The right answer.** It asks first, as it does after `chicken,`. NOTES.md says that the page asks before leaving a senior's form that hasn't been saved. The form already counts that word, since Save saves it with no comma.

**What it did.** It left at once both times, with no question or notice. The exclusion wasn't saved.

### For the owner to decide
I saw each of these. They look deliberate, but could hurt someone.
1. **"A dish that you've served before" can bring back an uncorrected recipe.** Wednesday and Friday both had Stew, with different salt, and celery was added to Friday's. Adding Stew to the next week suggested only Wednesday's recipe, and someone who excludes celery was offered it.
2. **Excluding one of a group's foods doesn't use the group, and the form doesn't say so.** With cheese and cheddar as the foods of dairy, someone who excludes "cheese" was offered Gratin (cheddar, potato). Her form didn't ask, since the word matched cream cheese.
3. **"Free range" turns off the food before it in a name.** Someone who excludes chicken was offered "Roast chicken (free range)", which listed thighs and potatoes. "Smoked salmon, free range eggs" got past "salmon" in the same way.
4. **A clearance covers another food that differs only by an accent.** Once "pâte" (pastry) was cleared for pork, a new dish's "pâté" was offered to someone who excludes pork. The group's screen never listed it.
5. **Escape throws away a senior's whole form, with no question.** It's also the key that closes the suggestions. It kept the form after `pea`, which had some, and lost it after `sesame`, which had none.
6. **A pause over Sunday midnight costs her the whole confirmed week.** She was resumed on Monday morning, and had no portions. Resuming didn't mention it, and the sheet says "No order".
7. **A warning about Sunday's dinner goes at midnight.** An exclusion that was added at ten on Sunday night gave "Don't send". Three hours later there was no warning, and nobody had been told to phone her, as they are for any other day's dinner.
8. **An invitation outlasts the admin who sent it.** An admin invited a second address as an admin, and was then disabled. The link still worked, and made an admin. Whoever removes an admin should check People for invitations.

### What else I tried, and found right
- The fields for foods: Tab, Escape, a held Backspace, a repeated word, a phone keyboard's kind of input, and editing or double-clicking a chip. Two coordinators in one senior's form.
- Salt typed in German, French and Arabic browsers, and eight time zones, including old names such as Asia/Calcutta.
- Calls: nine tabs at once, a held Enter, Back from one senior to another, someone else's swap during the read back, and a pause while a note is being typed.
- Accounts: two admins who demote each other at once, repeated, withdrawn and disabled invitations, double clicks on People, a demotion with the page open, and Back after signing out. A mail relay that was down, and then refused one address of three.
- An upgrade from before food groups in the middle of a call, and a second server on the same data. A store with a changed byte is refused, and so is one that's cut short after a clean stop. One that's cut short after a kill starts without its last saves, and says so in the log.
- 300 seniors with 60 exclusions each, 60 ingredients a dish and 30 groups of 300 foods. The call list took 1.2 s. A correction with 370 copies was saved.
