# The Weekly Menu Call

A meal-ordering guide for volunteers who phone housebound seniors. A coordinator enters each week's menu, and notes what each senior excludes and her salt limit. A volunteer then picks seven dinners with her, a day at a time, from the dishes that still leave a workable week. Each pick is saved as it's made, and the confirmed weeks add up to a sheet for the kitchen.

    ADMIN_EMAIL=you@example.com ADMIN_PASSWORD=choose-one stet run --watch

Open http://127.0.0.1:8081 and sign in. Enter next week's dishes under Menu, add the seniors, and invite volunteers under People. `stet run` prints each invitation in place of mailing it. Any admin can demote or disable another.

The checks are `stet prove --thorough` and `stet test --thorough --scripts`. Running and testing need Node 22.15 or later, and some tests need Chromium. NOTES.md has the rules.

## What an exclusion rules out

An exclusion rules out any ingredient that contains it, so "nuts" rules out walnuts and also nutmeg. The call, the senior's form and the kitchen's warnings all go by this one rule.
- **It compares words, and not food groups.** "dairy" doesn't rule out cheddar, unless the dish lists "dairy" too. Nor does "cow's milk" rule out "milk", or one spelling another, as with "chili" and "chilli".
- **Only letters and digits count,** on either side, without capitals or accents. So "M.S.G." and "msg" are the same. Both are still shown as typed. Commas separate exclusions, so "eggs/milk" is just one, and catches neither.
- **Its last word may be singular or plural,** for the plurals that go like eggs, tomatoes, peaches, radishes, berries, leaves and chillies (-lies for -li). It stops there. "geese" doesn't rule out goose, "octopuses" octopus, "pierogies" pierogi, or "goats cheese" goat cheese. If in doubt, enter both.

## What's proved

For any diet, menu and picks so far (src/plan_proofs.stet and share/exclusions.stet):
- No offered dish has an ingredient that one of her exclusions rules out, and an exclusion always rules out an ingredient that's typed the same way. That it also catches plurals, capitals, other punctuation and longer names, and leaves other foods alone, is only tested.
- An exclusion with no letter or digit never rules out an ingredient that has one. Which characters are letters or digits is only tested.
- Each offered dish leaves a way to finish the week within her limit, keeping her other picks. Every dish that does so is offered.

Those are about the function that works out the offers. That the screen shows its answer, for the right senior, is only tested.

For every mutation (`State.rules` in src/state.stet, which also checks each save as it happens):
- A week is only confirmed with seven dinners from its menu, with nothing excluded and within her limit.
- After a change to a senior or a menu, each week that's still confirmed and hasn't begun still fits.
- Each change to an order takes its revision up by exactly one, and no order is deleted. That a save counts from the revision on its screen, so that an outdated one is refused, is only tested.
- A week's orders don't change once it has begun. Working out when that is, in the charity's time zone, is only tested.
- When a senior is added or her exclusions change, each of them has a letter or a digit.
- Only a coordinator or an admin changes a senior, a menu or the time zone.

## What's only tested

- The kitchen's totals, packing list and warnings. A senior has one row for each week, and the totals are counted from those rows each time.
- Resuming a call, volunteers who save at once, lost replies, crashes and restarts.
- Which dinners a change takes back, and that a week which still fits stays confirmed.
- That starting the server takes back a saved week which no longer fits.
- What volunteers and visitors can see, the accounts, and everything on the page.
- A week of 300 seniors on the built server (test/full_size.sh).

## The code

- src/ is the server. Start with state.stet for the data and its rules, plan.stet for what's offered, and orders.stet for what a call saves.
- site/src/ is the page, with the call itself in call/.
- share/ has the types and functions that both use.

The page uses Stet's look, data table, combobox, dialogs, tabs, toasts and icons. The menu and the portion totals are a card for each dish or day, and not tables, since there are at most six dishes a day and nothing to sort. People keeps the starter's list. Menus, tooltips and shortcuts are left out, since an occasional volunteer is better served by a few buttons in plain view.

## Putting it online
Stet's pages are experimental.

For a hosting service, run `stet release --verify --target x86_64-linux-gnu` and then `stet deploy docker`, which adds a Dockerfile and out/backup. Ship everything in out/, and give it these settings. `stet doc DEPLOY BACKUPS` has the rest.
- HOST=0.0.0.0 serves other machines, and PORT is 8080 by default. HOSTS lists the names that people call it by, separated by commas, such as notes.example.com or a router's nas.lan or nas.fritz.box. The server refuses any other, apart from an address or a local name such as localhost.
- STET_BEHIND_PROXY=https says that a proxy in front of it handles TLS. With no proxy, as on a local network, set it to `none`. Passwords and cookies then travel unencrypted.
- DATA is the folder that it saves in, which has to be on a disk that lasts. After the first start, set DATA_THERE=1, so that it won't start empty if that disk is missing. Back it up with `out/backup --from FOLDER --to NEW_FOLDER`, and never with cp.
- ADMIN_EMAIL and ADMIN_PASSWORD add an admin. Use an address that's yours, since its mail can reset the password. If no admin can sign in, a new address adds another.
- SMTP is the mail relay's HOST:PORT, and SMTP_LOGIN is user:password@HOST if it needs a login. MAIL_FROM is the sender's address, and SITE_URL is where a mail's links lead.
