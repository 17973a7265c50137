# The Weekly Menu Call

This is a web app for a charity that brings dinners to housebound seniors. A coordinator enters each week's menu, and notes each senior's excluded foods and weekly salt limit. A volunteer phones her and picks seven dinners with her, a day at a time, from the dishes that still leave a workable week. The confirmed weeks add up to a sheet for the kitchen.

## A first week

You need Stet, and Node 22.15 or later. Start the server from this folder:

    ADMIN_EMAIL=you@example.com ADMIN_PASSWORD=choose-one stet run --watch

1. **Sign in.** Open http://127.0.0.1:8081, and sign in with that email address and password.
2. **Enter the menu.** Choose Menu, which opens at next week. If it offers your time zone, accept that. Press "Add a dish" on the right day to enter each of these. Once you've saved the soup, typing "soup" on another day suggests its whole recipe.

   | Day | Dish | Ingredients | Salt, in grams |
   |-|-|-|-|
   | Each of the seven | Leek soup | leeks, potato | 1 |
   | Monday | Fish pie | white fish, potato | 1 |
   | Monday | Baked ham | ham, peas | 2.5 |
   | Tuesday | Sausage and mash | pork, potato | 2 |

3. **Add a senior.** Choose Seniors, and press "Add a senior". Her name is Rose, her phone is 555-0101, she excludes fish, and her weekly limit is 9 g. The form says "“fish” rules out white fish, Fish pie." Press Save.
4. **Make her call.** Choose Calls, and press Call beside Rose. Monday offers Leek soup or Baked ham, but not the Fish pie. Pick the ham. Tuesday now offers only the soup, since the sausage would put her week 0.5 g over. Pick the soup for each day that's left, read the week back to her, and press "Confirm the week".
5. **See the kitchen's totals.** Choose Kitchen. It shows one confirmed week and seven portions, which are one Baked ham on Monday and one Leek soup on each other day. "Who gets what" is the packing list, and Print puts either on paper.

To have others make the calls, invite them under People. `stet run` prints each invitation in place of mailing it. Any admin can demote or disable another.

## The weeks that follow

An empty week's menu can start as a copy of another. If a senior's week before is confirmed, her call has a button, "Same as last week". From Monday to Sunday, it gives each day with no dinner the dish of the same name that she had on that weekday, provided that it's on offer now. Any other day stays open, and the screen says what she had then. The volunteer still reads the week back and confirms it.

If a change to a senior, a dish or a food group spoils a confirmed week, or she's paused, that week becomes a *call back* and leaves the kitchen's totals. Orders close as the week's Monday begins. From then on the totals stay as they are, and the kitchen's sheet warns of such a change and marks each dinner that mustn't go "Don't send".

When you correct a dish, the form lists the other dishes of that name in the weeks that aren't over, and ticks those with the same ingredients and salt. Saving gives each ticked dish the whole corrected recipe. It saves nothing if one of them has changed, has gone or can't take the new name.

## What an exclusion rules out

In any list of foods, a comma or Enter adds just what you typed. To take a suggestion, click it, or move to it with the arrow keys and press Enter. Each exclusion is one food, and commas, semicolons and line breaks separate them. Only a space, a hyphen, an apostrophe, a full stop or % may come between its words, so "eggs/milk" and "nuts (all)" are refused. The call, the senior's form and the kitchen's sheet all go by the rules below.

**An ingredient** is ruled out if it contains the exclusion, so "nuts" rules out walnuts and also nutmeg. Only letters and digits count, without capitals or accents, so "M.S.G." and "msg" are the same, though each is shown as it was typed. The last word may be singular or plural, for the plurals that go like eggs, tomatoes, peaches, radishes, berries, leaves and chillies (-lies for -li).

**A dish's name** is ruled out if the exclusion is a whole word of it, or a run of whole words, and the next word isn't "free". A word is a run of letters and digits, and capitals, accents, punctuation and plurals go as above. So "fish" rules out Fish pie and "Fish-free pie with fish sauce", but not Fish-free pie. A name never excuses an ingredient, so "nuts" rules out a Nut-free roast that lists walnuts.

**A food group** lets an exclusion such as "dairy" rule out cheddar. Under Groups, a coordinator gives each group its names, such as "dairy" and "milk", and its foods. The names count as foods too, and groups don't nest. An exclusion names every group that has it as a whole name, whatever its capitals, accents, punctuation or plural. For each group, an ingredient is one of three things:
- It's *cleared* if a coordinator has said that it isn't in the group.
- Otherwise it's *in* the group if one of the foods matches it as an exclusion would.
- Otherwise it's *unchecked*.

An exclusion that names a group rules out each dish with an ingredient that's in it or unchecked. It also rules out a dish whose name has one of the foods, by the rule for names above, unless that name is cleared. Her other exclusions still apply.

So a new group, or a new ingredient, turns confirmed weeks into call backs until it's checked, and marks this week's dinners "Don't send". Clear what you can in the save that creates the group, and watch for the Menu screen's notice. A clearance covers just that whole ingredient or name, for that group, in every week. Capitals, accents, spaces and punctuation don't count, but a plural does. Clearing "butter beans" leaves "butter bean", "butter beans in cream" and a dish called Butter beans as they were.

## Limits

The app only compares words, so list each dish's ingredients in full. If in doubt, exclude both spellings.
- With no group of that name, "dairy" doesn't rule out cheddar, unless the dish lists "dairy" too. Nor does "cow's milk" rule out "milk", "chili" rule out "chilli", or "SO2" rule out "SO₂".
- It knows no other plurals. "geese" misses goose, "octopuses" misses octopus, "pierogies" misses pierogi, and "goats cheese" misses goat cheese.
- "eggs and milk" and "eggs. milk" catch neither food. The form asks before it saves those, or any new exclusion that names no group and matches nothing on the menus.
- In a dish's name, it doesn't look inside a word, beyond a plural's -s or -es. "fish" doesn't rule out Fishcakes, nor "nuts" Walnut cake, nor "豆腐" 麻婆豆腐, unless their ingredients do.
- Only the very next word "free" counts, whatever it means. "egg" rules out "Egg and nut free cake", "No-egg cake" and "Vegan egg salad", while "chicken" doesn't rule out "Chicken, free range".

Food groups go by words too.
- Only a group's whole name uses it, so "dairy products" doesn't. Nor does excluding one of its foods, and so "cheese" doesn't rule out cheddar.
- A clearance overrides her own word. Once coconut milk is cleared for a group named "milk", someone who excludes "milk" is offered it.
- A group named "octopuses" leaves octopus unchecked, so it can be cleared, and then offered to someone who excludes "octopus".
- Clearing "pâte" also clears "pâté".

An old recipe can come back.
- Finished weeks stay as they were served, so copying one brings back its old recipes. Check those, or copy a week that has been corrected.
- The dish form suggests just one recipe for a name, which may be an uncorrected one.

Names, phones and invitations need some care.
- Fractions and symbols don't tell two dishes' names apart. One day can't have both "¼ roast chicken" and "½ roast chicken", and "Same as last week" may give one for the other.
- A phone that's written with and without its country code counts as two phones. Someone who is entered under two names or two phones is two seniors, and is cooked for twice.
- An invitation outlasts the admin who sent it. When you remove an admin, check People for their invitations.

## What's proved

The proofs cover the server's queries and mutations, for any saved data and any arguments. They take Stet's store and sign-in on trust, say nothing of a call that panics, and stop at the reply. A week *fits* if it has seven dinners from its menu, none ruled out for her, and together within her salt limit. A pick *stands* unless a coordinator's change has taken it back.

- **Exclusions.** Words and food groups rule dishes out as this page says, apart from the text handling that's only tested (below). Someone who excludes a group is only offered ingredients that are cleared for it. Only a clearance, for a group that her word names, lets through what that word rules out.
- **Offers.** Each offer is on that day's menu, isn't ruled out for her, and leaves a way to finish her week within her limit. Every such dish is offered. Her saved picks all stand if a week can be finished with them.
- **Calls.** A pick, a confirmation, a skip or a note is accepted just if its screen is up to date, she isn't paused, and the week hasn't begun and is at most 52 weeks ahead. A pick also has to be on offer, and a confirmation needs a week that fits. Each changes only her order for that week, and a refusal changes nothing. A pick keeps her other picks that still stand, and never confirms a week. A confirmation is for the seven recipes that its screen had.
- **"Same as last week".** It fills just the open days on which she's offered a dish with the name of last week's dinner. It never replaces a dinner that still stands, or confirms a week.
- **Confirmed weeks.** A week is only confirmed if it fits. After any change to a senior, a menu or a food group, each week that's still confirmed and hasn't begun still fits. Such a change never alters a pick, and only makes a call back of a week that no longer fits, or whose senior is paused.
- **Coordinators' changes.** Only a coordinator or an admin changes a senior, a menu, a food group or the time zone. A correction gives the dish and each ticked copy the same recipe, and changes no other dish. A group is only changed from a screen that's up to date, and only clearing an item by itself can clear one that the group's foods match.
- **The past.** No senior or order is deleted. Once a week has begun, its orders don't change and its dishes are only corrected. Once it's over, its menu doesn't change. A change of time zone never opens or closes a week.
- **The kitchen's sheet.** It has one delivery for each confirmed week, and each dish's total is the number of those seniors who picked it. Provided that her picks are on the menu, her delivery names them, and only marks any "Don't send" in a week under way. It then marks just those that are ruled out for her, and those from today on if she's paused. In such a week, anyone who picked dinners is counted, skipping, paused or warned of.
- **Privacy.** The call list has just the seniors who aren't paused. A volunteer who asks for a paused senior's sheet, or saves for her, is refused as if she weren't on the list.

Two rules aren't proved, but are checked on every change. No two dishes in a week share an id, which the proofs about picks and portions rely on, and only a coordinator sets someone else's name. Those checks don't cover the rows that an earlier release left.

## What's only tested

Treat anything that isn't listed above as only tested. These are the parts that matter most.
- Everything on the page is only tested, including what it shows, what its forms ask and warn of, that they save what was typed, and that the packing list prints within its columns.
- So is some text handling. That's reducing a name that isn't ASCII to its letters and digits, splitting a dish's name into runs of words and leaving out those before "free", which marks join two foods, which other spellings name a group, and which spellings a clearance covers.
- So are today's date in the charity's time zone, and the day on which a week is over.
- The server's explanations are only tested. Those are the statuses, the salt meter, why a dish isn't offered, the lists and counts for groups, the names on the kitchen's sheet, and its warnings about late changes. So is that nobody is warned of needlessly.
- Only tests check which picks a change takes back, which of two dishes of one name is repeated, and that weeks are checked again at a start or after a change that mends them.
- Only tests check that a coordinator's good save is accepted and has what was sent, that a refused correction saves nothing, that only a dish's copies can be ticked, and that each save which adds a food withdraws the clearances that it matches.
- The refusals of a senior who's entered twice, a dish's name that's taken, an ingredient with no letter or digit, a group beyond its limits and a clearance of a group's own food are only tested.
- So are accounts, what else volunteers and visitors can see, resumed calls, lost replies, crashes, restarts, and several people who save at once.
- Two scripts try the built server at full size. test/full_size.sh runs two weeks for 300 seniors, whose call list has to open within a second with 15 groups of 100 foods. test/long_lists.sh opens the call list and the kitchen's sheet with the longest lists for 300 seniors, and with the fullest menu and groups for 1,500.

## The code

The checks are `stet prove --thorough` and `stet test --thorough --scripts`, and some tests need Chromium. NOTES.md has the rules that this page leaves out, and AGENTS.md says how to make a change.

- src/ is the server. Start with state.stet for the data and its rules, plan.stet for what's offered, and orders.stet for what a call saves.
- site/src/ is the page, with the call itself in call/.
- share/ has what both use. exclusions.stet matches words, food_group.stet checks an item against a group, and needs.stet puts them together to rule dishes out. names.stet says when two names are the same.
- A .tests file beside a module tests that module. src/scenes/ follows features through the whole app, including the first week above, and src/helpers/ has what the tests share.

The page uses Stet's look, data table, combobox, dialogs, tabs, toasts and icons. The menu and the portion totals are a card for each dish or day, and not tables, since there are at most six dishes a day and nothing to sort. A correction's copies are plain tick boxes, so that each can show what it would lose. A group's ingredients are three plain lists, with no pages, so that all that "Clear all" would clear is in view. People keeps the starter's list. Menus, tooltips and shortcuts are left out, since an occasional volunteer is better served by a few buttons in plain view.

## Putting it online
Stet's pages are experimental.

For a hosting service, run `stet release --verify --target x86_64-linux-gnu` and then `stet deploy docker`, which adds a Dockerfile and out/backup. Ship everything in out/, and give it these settings. `stet doc DEPLOY BACKUPS` has the rest.
- HOST=0.0.0.0 serves other machines, and PORT is 8080 by default. HOSTS lists the names that people call it by, separated by commas, such as notes.example.com or a router's nas.lan or nas.fritz.box. The server refuses any other, apart from an address or a local name such as localhost.
- STET_BEHIND_PROXY=https says that a proxy in front of it handles TLS. With no proxy, as on a local network, set it to `none`. Passwords and cookies then travel unencrypted.
- DATA is the folder that it saves in, which has to be on a disk that lasts. After the first start, set DATA_THERE=1, so that it won't start empty if that disk is missing. Back it up with `out/backup --from FOLDER --to NEW_FOLDER`, and never with cp.
- ADMIN_EMAIL and ADMIN_PASSWORD add an admin. Use an address that's yours, since its mail can reset the password. If no admin can sign in, a new address adds another.
- SMTP is the mail relay's HOST:PORT, and SMTP_LOGIN is user:password@HOST if it needs a login. MAIL_FROM is the sender's address, and SITE_URL is where a mail's links lead.

## Upgrading

Take a backup before you upgrade, since a release from before food groups may refuse the data that this one has saved.

**If you used an earlier release, read over every senior's exclusions, every dish's ingredients and every group's names and foods.** There, Enter saved the first suggestion in place of what was typed, such as "eggplant" for "egg", or "peanut butter" for "butter". Those lists stay as they were saved, since the app can't tell what was meant.
