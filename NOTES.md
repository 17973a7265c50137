# Notes

## Open questions
None.

## Rules that must always hold
Who may see and do what:
- A visitor sees nothing and changes nothing. Nobody joins without an invitation.
- A volunteer sees the seniors who are being served, and picks and confirms their dinners. A volunteer can't see a paused senior, the kitchen's sheet or anyone's email address.
- Only a coordinator changes a menu, a senior's details, a food group or the time zone. Coordinators can also make calls, and invite and disable volunteers.
- An admin is a coordinator who also gives out roles.

The dinners:
- A form saves the foods that were typed or chosen, and never another in their place.
- No dish is offered, or stays confirmed in a week that hasn't begun, if its ingredients or its name has something that the senior excludes, however either is punctuated, unless it's cleared for each group that the exclusion names.
- A senior who excludes a group is never offered an ingredient that no coordinator has cleared for it, nor stays confirmed with one in a week that hasn't begun.
- A clearance excuses only that ingredient or name, and only from that group. With no groups, every answer is as it was before there were any.
- An exclusion that names a food still rules out all that it did in earlier releases, apart from what a clearance lets through.
- Every dish that's offered leaves a way to finish her week within her salt limit, and every dish that does is offered.
- A week is only confirmed with seven dinners from its menu, none with anything excluded, and together within her limit. That stays true until the week begins, whatever is changed meanwhile.
- Each pick is saved as it's made, so any volunteer can resume a call where it stopped.
- A save from an outdated screen is refused, and changes nothing. For a food group, that's any screen that hadn't shown the group's latest change.
- A call's save changes only that senior's order for that week, and a pick keeps her other days' dinners that still fit.
- "Same as last week" never replaces a dinner that's shown as picked, and never confirms a week. Her last week, and everyone else's orders, stay as they were.
- Only a call picks, confirms or skips for her. A coordinator's change or a start only moves a week between confirmed and call back, and one that still fits stays confirmed.
- The kitchen counts only confirmed weeks, and counts each senior once a day.
- In a week under way, the packing list never shows a ruled-out dinner without its mark.
- In a week under way, a senior who picked dinners is counted, skipping, paused or warned of.
- Once a week has begun, its orders don't change. Once it's over, nor does its menu.
- A correction changes the dish and every ticked copy, or none of them, and never any other dish.

## Other rules
- A week runs from Monday to Sunday. Screens open at next week, and calls can start as soon as each of its days has a dish.
- Orders close as the week's Monday begins. Anyone who was missed is named on the kitchen's sheet, and has to be arranged by hand. From then on she's "Not confirmed" if she has picks saved, even ones that a change has taken back, and "No order" if she has none.
- A pick, a confirmation, a skip or a note is refused for a week that starts more than 52 weeks after this week's Monday. An order that's already saved further ahead stays, and can still become a call back. Menus have no such limit.
- Salt is in grams of salt, to two decimal places. The forms say how to convert from sodium.
- A portion has up to 30 g of salt and a weekly limit is up to 200 g, which catches milligrams that were typed as grams. A week may reach its limit exactly.
- Midnight is the charity's. A new server is on UTC, and the Menu screen offers the coordinator's own time zone. A change of zone is refused while it would open or close a week.
- A day has up to six dishes, with different names, and each lists at least one ingredient. An ingredient with no letter or digit is refused. One that an earlier release saved stays, even in a copied week, until its dish is corrected.
- Dishes are added and removed until the week begins, and can be corrected until it's over.
- No two seniors have the same name and phone. A senior who leaves is paused, and not deleted.
- Two seniors' or two dishes' names are the same if their letters and digits are, without capitals or accents. A pair that an earlier release let in stays, and can still be edited.
- If two seniors share a name, the kitchen's sheet gives each one's phone after it.
- On paper, upright or sideways, each name, phone, dinner and "Don't send" is printed whole within its own column. A word is broken only if it's wider than that.
- README.md says what an exclusion rules out. Letters of any script count, and so do the vowel signs of Hindi or Thai. The senior's form shows what each exclusion catches, and warns if that's nothing.
- Before saving, that form asks about each new exclusion that names no group, and rules out no ingredient or name on the latest 52 menus, past or future. One that's typed exactly as she already has it isn't new. Declining saves nothing, and keeps what was typed.
- The reason for ruling out a dish gives its excluded ingredients, and then its name for any exclusion that's only there, as in "Fish pie has “fish” in its name".
- An exclusion with no letter or digit is refused, and nothing is saved. One that an earlier release saved rules out only an ingredient that has none either, and has to be removed when she's next edited. She can still be paused and resumed.
- An exclusion such as "eggs/milk" is refused too. One that an earlier release saved still catches neither food, and the Seniors screen asks for it to be put right.
- The forms for a senior and a dish name each saved exclusion or ingredient that they would remove, including one that another coordinator has just added.
- The page asks before leaving a note or a senior's form that hasn't been saved. Confirming a week goes back to the list, unless there's such a note.
- In a senior's form, Back, a reload and Escape ask if anything has changed, including an exclusion that's still being typed, corrected or erased. Declining keeps it all, though a word that was being typed becomes a chip. While suggestions show, Escape only closes them. Cancel never asks.
- Swapping a dinner in a confirmed week leaves it confirmed.
- A senior can skip a week. Her picks are kept, but have to be confirmed again if she changes her mind.
- A change to a senior, a dish or a food group is never refused because of an order. If her confirmed week no longer fits, it leaves the kitchen's totals until she's called back. If the week has already begun, her order and the totals stay.
- In a week under way, the packing list says "Don't send" beside each ruled-out dinner, whatever its day, and beside a paused senior's from today on. Too much salt is warned of, and marks no dinner.
- The top of the sheet warns of each ruled-out dinner, or of her pause in place of those from today on. For an earlier day's it says to phone her, even if she's paused.
- Below those, it warns of each senior who is "Not confirmed" and isn't paused, saying that no dinners are coming and to phone her. A week that's over has no marks or warnings.
- The Seniors, Menu and Groups screens, and another week's sheet, point to this week's warnings, with a line for each of those two kinds.
- When a change spoils a week, only the dinners that no longer fit are taken back. If there's too much salt, those that save the most go first. If the change is undone before anyone picks again, the week is confirmed again by itself. Pausing and resuming a senior works in the same way.
- Each start of the server checks the weeks that haven't begun in that way too, since an earlier release may have confirmed a dinner that this one rules out.
- A dish's copies are the other dishes of its name in any week that isn't over, including this week's earlier days. One starts ticked if it has the same salt and ingredients, in any order, capitals or punctuation, and someone else's change doesn't untick it.
- If a ticked copy changes or goes while the form is open, the next save is refused, and the form shows it as it now is.

"Same as last week":
- Last week is the one before the week on the screen, whether or not it has begun. The button is there if that's confirmed, and the week on the screen can be picked for, isn't skipped and has a day with no dinner. Otherwise its save is refused.
- A week can't be picked for if it has begun, is more than 52 weeks ahead, has a day with no dishes, or has no way to fit her.
- One press is one save. From Monday to Sunday, each day with no dinner gets the dish of the same name that she had on that weekday, if it's on offer given the days filled so far. So if salt runs short, the earlier days win. Nothing else is chosen in its place.
- If an earlier release left two dishes of that name on the day, she gets the one that's typed exactly like hers, or else the first, among those that she's offered.
- A day whose pick a change has taken back has no dinner. Filling any day counts as picking again, so a call back is then in progress.
- It goes by last week's order and names as they are at the press.
- The screen says which days were filled, and gives last week's dinner for each day while it's still open. It goes to the first open day, or else the read back. A press that fills no day says so, and saves nothing.

Food groups:
- There are up to 30, each with one to ten names and up to 300 foods. A name is typed like an exclusion, and a food like an ingredient. No two first names are the same, even as singular and plural.
- An exclusion that names a group rules out the dishes whose name is in it, or that have an ingredient that's in it or unchecked. README.md says what those mean.
- An ingredient and a dish of the same name, such as coconut milk, are cleared separately.
- A dish's name that her own word matches stays ruled out until it's cleared, even if the group's spelling misses it, as "octopuses" misses Octopus stew.
- A group's own food or name can't be cleared, in the singular or the plural.
- Adding a food or a name withdraws the clearances that it matches, by the rule for ingredients or for names. Retyping one with other capitals or marks isn't adding it.
- Clearing all the unchecked ingredients clears just those that were shown, and leaves out any that the same save puts in the group. What's in is cleared one at a time.
- A group's screen covers the weeks that aren't over. It also lists the clearances that are on none of those menus, so that any can be withdrawn.
- An ingredient with no letter or digit, which an earlier release may have saved, can't be made a food. Its clearance covers just what's typed the same way.
- The Menu screen counts each unchecked ingredient once, however many dishes or groups it's unchecked for. A week that's over has no such notice.
- A reason calls a group by its first name, as in "has mature cheddar (dairy)" or "has stock, which hasn't been checked for dairy". If groups leave her nothing on a day, it gives one of that day's dishes as an example, and prefers one that's only unchecked.
- The senior's form suggests the groups' names, and says which groups each exclusion names.
- Before a group or one of its names is removed, the screen names each senior whose exclusion uses it, even if she's paused, and asks. Declining saves nothing. The save is refused if someone else has come to use it since.
