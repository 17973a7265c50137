# The Weekly Menu Call

A meal-ordering guide for volunteers who phone housebound seniors. A coordinator enters each week's menu, and notes what each senior excludes and her salt limit. A volunteer then picks seven dinners with her, a day at a time, from the dishes that still leave a workable week. Each pick is saved as it's made, and the confirmed weeks add up to a sheet for the kitchen.

    ADMIN_EMAIL=you@example.com ADMIN_PASSWORD=choose-one stet run --watch

Open http://127.0.0.1:8081 and sign in. Enter next week's dishes under Menu, add the seniors and any food groups, and invite volunteers under People. `stet run` prints each invitation in place of mailing it. Any admin can demote or disable another.

The checks are `stet prove --thorough` and `stet test --thorough --scripts`. Running and testing need Node 22.15 or later, and some tests need Chromium. NOTES.md has the rules.

## Entering foods

In a senior's exclusions, a dish's ingredients and a group's names and foods, a comma or Enter adds just what you typed, which is always the first line above any suggestions. To take a suggestion, click it, or move to it with the arrow keys and press Enter.

**If you used an earlier release, read over every senior's exclusions, every dish's ingredients and every group's names and foods.** There, Enter saved the first suggestion in place of what was typed, such as "eggplant" for "egg", or "peanut butter" for "butter". Those lists stay as they were saved, since the app can't tell what was meant.

## Same as last week

If her week before is confirmed, the call screen has a button, "Same as last week". From Monday to Sunday, it gives each day with no dinner the dish of the same name that she had on that weekday, **provided that it's on offer now.** So a dish that she now excludes, or that would leave no way to finish within her salt limit, leaves its day open, and the screen says what she had then. It never replaces a dinner, and the volunteer still reads the week back and confirms it.

## Correcting a dish

The form lists every other dish of that name in the weeks that aren't over, and ticks those with the same ingredients and salt. Saving gives each ticked dish the whole corrected recipe, or saves nothing if one of them has changed, has gone or can't take the new name. **Finished weeks stay as they were served, so copying one brings back its old recipes.** Check those, or copy a week that has been corrected.

## What an exclusion rules out

Unless it names a food group (below), an exclusion rules out any ingredient that contains it, so "nuts" rules out walnuts and also nutmeg. It also rules out a dish by its name, as below. The call, the senior's form and the kitchen's sheet all go by the same rules.
- **It only compares words.** With no group of that name, "dairy" doesn't rule out cheddar, unless the dish lists "dairy" too. Nor does "cow's milk" rule out "milk", or one spelling another, as with "chili" and "chilli", or "SO2" and "SO₂".
- **Only letters and digits count,** on either side, without capitals or accents. So "M.S.G." and "msg" are the same. Both are still shown as typed.
- **Each is one food.** Commas, semicolons and line breaks separate them. "eggs/milk" and "nuts (all)" are refused, since only a space, a hyphen, an apostrophe, a full stop or % may come between an exclusion's words. "eggs and milk" and "eggs. milk" catch neither, so the form asks before it saves them, as it does for any new exclusion that names no group and matches nothing on the menus.
- **Its last word may be singular or plural,** for the plurals that go like eggs, tomatoes, peaches, radishes, berries, leaves and chillies (-lies for -li). It stops there. "geese" doesn't rule out goose, "octopuses" octopus, "pierogies" pierogi, or "goats cheese" goat cheese. If in doubt, enter both.

In a dish's name, an exclusion has to be a whole word or a run of whole words, and doesn't count if the next word is "free". A word is a run of letters and digits, and capitals, accents, punctuation and plurals go as above. So "fish" rules out Fish pie and "Fish-free pie with fish sauce", but not Fish-free pie, and "goats cheese" rules out Goat's cheese tart. That's the whole rule for names, so the ingredients still have to be complete.
- **It doesn't look inside a word,** beyond a plural's -s or -es. "fish" doesn't rule out Fishcakes, nor "nuts" Walnut cake, nor "豆腐" 麻婆豆腐, unless their ingredients do.
- **Only the very next word "free" counts, whatever it means.** "egg" rules out "Egg and nut free cake", "No-egg cake" and "Vegan egg salad". "chicken" doesn't rule out "Chicken, free range".
- **A name never excuses an ingredient.** "nuts" rules out a Nut-free roast that lists walnuts.

## Food groups

Under Groups, a coordinator gives each group its names, such as "dairy" and "milk", and its foods. The names count as foods too, and groups don't nest. An exclusion names every group that has it as a whole name, whatever its capitals, accents, punctuation or plural. So "Dairy" does, and "dairy products" doesn't.

For each group, an ingredient is:
- *cleared*, if a coordinator has said that it isn't in the group;
- otherwise *in*, if one of the foods matches it as an exclusion would;
- otherwise *unchecked*.

A dish's name is in the group if it has one of the foods, by the rule for names above, and isn't cleared. An exclusion that names a group rules out each dish whose name is in it, or that has an ingredient that's in it or unchecked. Her other exclusions still apply.
- **Unchecked means withheld.** A new group, or a new ingredient, turns confirmed weeks into call backs until it's checked, and marks this week's dinners "Don't send". So clear what you can in the save that creates the group, and watch for the Menu screen's notice.
- **A clearance covers just that whole ingredient or name,** for that group, in every week. Capitals, accents, spaces and punctuation don't count, but a plural does. Clearing "butter beans" leaves "butter bean", "butter beans in cream" and a dish called Butter beans as they were.
- **A clearance overrides her word.** Once coconut milk is cleared for that group, someone who excludes "milk" is offered it.

## What's proved

The proofs are about the server's queries and mutations, for any saved data and any arguments. They take Stet's store and sign-in on trust, say nothing of a call that panics, and stop at the reply. Three things that they rely on are only tested:
- **The page:** what it shows, and that a form saves what was typed.
- **The calendar:** today's date in the charity's time zone, and the day on which a week is over. That a week begins on its Monday is proved.
- **Text that isn't ASCII:** how a food or a name with an accent, a curly apostrophe or another script is reduced to its letters and digits.

Some words that are used below:
- A dish is *ruled out* by her exclusions, going by its ingredients, its name and the saved food groups.
- A week *fits* if it has seven dinners from its menu, none ruled out, and together within her salt limit. A confirmed week that hasn't begun becomes a *call back* if it stops fitting, or she's paused.
- A pick *stands* unless a coordinator's change has taken it back.
- A *revision* counts the changes to an order or a food group, and shows whether a screen is out of date.

What an exclusion rules out (share/exclusions.stet):
- An exclusion with a letter or a digit matches an ingredient just as the section above says, including longer names, plurals, capitals and punctuation.
- An exclusion always rules out an ingredient that's typed the same way. One with no letter or digit never rules out an ingredient that has one.
- It rules out a dish's name just if a run of the name's words is the exclusion, in the singular or the plural. Splitting the name into those runs, and leaving out any before "free", is only tested.

Food groups (share/food_group.stet, share/needs.stet and src/food_groups.stet):
- An ingredient or a name is cleared, in or unchecked just as the section above says, and a dish is ruled out just as it says. A name that her own word matches is ruled out too, unless it's cleared.
- Someone who excludes a group is only offered ingredients that are cleared for it. Only a clearance, for a group that her word names, lets through what that word rules out. With no groups, only her words count.
- An exclusion names a group if it has the same letters and digits as one of the group's names. Which other spellings name it, and which spellings a clearance covers, is only tested.
- A change to an existing group is only accepted from a screen that had its latest revision. It changes no other group, and no senior or menu. That a current screen's save is accepted is only tested.
- Clearing one item adds no other clearance. Any other save only clears ingredients that it lists, and that none of the group's foods matches. A withdrawal leaves the item uncleared.
- Adding a name or a food withdraws just the clearances that it matches. That's proved of the step itself, and it's only tested that every such save takes the step.

The call sheet that the page gets (src/call_sheet.stet and src/plan_proofs.stet):
- Each offer is on that week's menu for that day, and has nothing that her saved diet rules out.
- Each leaves a way to finish the week within her limit, keeping her other picks that still stand. Every dish that does so is offered.
- Her saved picks all stand if a week can be finished with them. Which ones are taken back when it can't is only tested.

A pick, a confirmation, a skip or a note (src/orders.stet):
- It's accepted just if its screen had her order's latest revision and dinners, she isn't paused, and the week hasn't begun but starts within 52 weeks of this week's Monday. A pick also has to be on offer, and a confirmation needs a week that fits. A refusal changes nothing.
- It changes nothing but that senior's order for that week.
- A pick saves that dish, and keeps her other picks that still stand. It never confirms a week, and a swap in a confirmed week that fits leaves it confirmed.
- A confirmation, a skip and a note keep all her picks. A confirmation is for the seven dinners that its screen had, with the same recipes.

"Same as last week" (src/orders.stet and src/repeating.stet):
- The call sheet allows it just if her week before is confirmed, and this week has an open day, which is one with no pick that stands. This week also mustn't have begun, be over 52 weeks ahead, be skipped or confirmed, or be impossible to finish.
- A press is accepted just if the sheet allows it, she isn't paused, and its screen is up to date.
- From Monday to Sunday, each open day gets a dish that's on offer by then, with the name of her dinner on that weekday last week. A day only stays open if there's no such dish. Names are compared by their letters and digits alone. The choice between two dishes of one name is only tested.
- What it saves has nothing that's ruled out for her, and leaves a way to finish within her limit.
- It keeps her note and each pick that still stands, never confirms a week, and changes nothing but that senior's order for that week.
- Its reply has just the days that it filled, and last week's dinners. If it's refused or fills no day, it changes nothing.

The review, after a coordinator's change and at each start (src/call_backs.stet):
- It only moves weeks between confirmed and call back. So it never alters a pick, or confirms a week that was skipped or is still being chosen.
- If a confirmed week or a call back hasn't begun, it ends up confirmed just if it fits and she isn't paused. That the review is run at a start, or after a change that mends a week, is only tested.

A correction (src/menus.stet):
- If it's accepted, the dish and each ticked copy get the same recipe, and every other dish stays as it was. That it's the recipe that was sent, that a good correction is accepted, and that a refusal saves nothing are only tested.
- It's only accepted if each ticked copy is still on its menu just as it was shown.
- The copies that the server finds are just the other dishes of its name in the weeks that aren't over. That no other dish can be ticked is only tested.

The kitchen's sheet (src/kitchen.stet):
- It has one delivery for each senior whose week is confirmed, and no others.
- Each delivery names the dish that she picked for each day, provided that her picks are on the menu, as the rules below keep them.
- The server marks such a dinner "Don't send" only in a week under way, and then just if it's ruled out for her, or she's paused and it's for today or later.
- In a week under way, each senior who has a pick saved is confirmed, skipping or paused, or else is listed as not counted, and has a warning that starts with her listed name and says to phone her. No other week has any warnings.
- Each dish on that week's menu has a total, which is the number of those seniors who picked it.
- A day never has more portions than there are deliveries, provided that no two dishes share an id (see below).

The call list has just the seniors who aren't paused (src/call_list.stet). If a volunteer asks for a paused senior's sheet, or saves for her, the refusal is the same as if she weren't on the list (src/privacy.stet).

Every change, including the server's own and any mutation that's added later (`State.rules` in src/state.stet):
- A week is only confirmed if it fits.
- After a change to a senior, a menu or a food group, each week that's still confirmed and hasn't begun still fits. A week only becomes a call back if it was confirmed, and either no longer fits or she's paused.
- Apart from a review, a change to the orders is for one senior's week, is saved under the name of whoever is signed in, and changes no senior, menu or food group.
- Each change to an order or a food group, apart from a group's removal, takes its revision up by exactly one. That alone wouldn't make a new mutation check its screen, so save orders through src/orders.stet.
- No order or senior is deleted. Apart from a review, no order is saved more than 52 weeks ahead.
- Once a week has begun, its orders don't change and its dishes are only corrected. Once it's over, its menu doesn't change. A change of time zone never opens or closes a week.
- When a senior is added or her exclusions change, each of them has a letter or a digit, and isn't joined as "eggs/milk" is. Which marks count as joining is only tested.
- Only a coordinator or an admin changes a senior, a menu, a food group or the time zone.

## What's checked as it runs

`State.rules` also checks each change before it's saved, though not the rows that an earlier release left. Two of its rules are only checked, and not proved:
- No two dishes in a week share an id. A pick names its dish by id, so the proofs about picks rely on this.
- Only a coordinator sets someone else's name.

## What's only tested

- On the kitchen's sheet, the seniors' names, the warnings about late changes, who else wasn't counted, and that nobody is warned of needlessly. That other screens point to its warnings.
- On the call sheet and the call list, the statuses, the dinners shown for an unfinished week, the salt meter, and why a dish isn't offered.
- Which copies a correction's form ticks, what it says they'd lose, and that each can take the new name.
- Which dinners a change takes back, and that a coordinator's forms save what was typed.
- That nobody is entered twice. The proofs count each entry once, and someone who is entered under two names or two phones is two seniors.
- That each ingredient has a letter or a digit, the forms' warnings and questions, and the notice of a joined exclusion from an earlier release.
- The limits on groups, that their first names differ, and that a group's own food can't be cleared.
- What the groups' screens list, the Menu screen's count, and who is named before a group or a name is removed.
- That Enter adds the food that was typed, that a senior's form asks before a change is lost, and that the printed packing list stays within its columns, in Chromium.
- Resuming a call, lost replies, crashes and restarts.
- Volunteers who save at once, and a confirmation or a swap that races a coordinator's change (src/scenes/call_racing_a_change.tests). Two presses of "Same as last week" that race a pick. Two coordinators who change a group at once.
- What else volunteers and visitors can see, such as email addresses, the accounts, and everything on the page.
- A week of 300 seniors on the built server, repeated for the week after, and that its call list opens within a second with 15 groups of 100 foods (test/full_size.sh).
- That the call list and the kitchen's sheet open with the longest lists for 300 seniors, and with the fullest menu and groups for 1,500 (test/long_lists.sh).

## The code

- src/ is the server. Start with state.stet for the data and its rules, plan.stet for what's offered, and orders.stet for what a call saves.
- site/src/ is the page, with the call itself in call/.
- share/ has the types and functions that both use. exclusions.stet matches words, food_group.stet checks an item against a group, and needs.stet puts them together to rule dishes out.

The page uses Stet's look, data table, combobox, dialogs, tabs, toasts and icons. The menu and the portion totals are a card for each dish or day, and not tables, since there are at most six dishes a day and nothing to sort. A correction's copies are plain tick boxes, so that each can show what it would lose. A group's ingredients are three plain lists, with no pages, so that all that "Clear all" would clear is in view. People keeps the starter's list. Menus, tooltips and shortcuts are left out, since an occasional volunteer is better served by a few buttons in plain view.

## Putting it online
Stet's pages are experimental.

For a hosting service, run `stet release --verify --target x86_64-linux-gnu` and then `stet deploy docker`, which adds a Dockerfile and out/backup. Ship everything in out/, and give it these settings. `stet doc DEPLOY BACKUPS` has the rest.
- HOST=0.0.0.0 serves other machines, and PORT is 8080 by default. HOSTS lists the names that people call it by, separated by commas, such as notes.example.com or a router's nas.lan or nas.fritz.box. The server refuses any other, apart from an address or a local name such as localhost.
- STET_BEHIND_PROXY=https says that a proxy in front of it handles TLS. With no proxy, as on a local network, set it to `none`. Passwords and cookies then travel unencrypted.
- DATA is the folder that it saves in, which has to be on a disk that lasts. After the first start, set DATA_THERE=1, so that it won't start empty if that disk is missing. Back it up with `out/backup --from FOLDER --to NEW_FOLDER`, and never with cp.
- ADMIN_EMAIL and ADMIN_PASSWORD add an admin. Use an address that's yours, since its mail can reset the password. If no admin can sign in, a new address adds another.
- SMTP is the mail relay's HOST:PORT, and SMTP_LOGIN is user:password@HOST if it needs a login. MAIL_FROM is the sender's address, and SITE_URL is where a mail's links lead.

A release from before food groups may refuse the data that this one has saved, so take a backup before you upgrade.
