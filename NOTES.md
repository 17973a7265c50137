# Notes

## Open questions
None.

## Rules that must always hold
Who may see and do what:
- A visitor sees nothing and changes nothing. Nobody joins without an invitation.
- A volunteer sees the seniors who are being served, and picks and confirms their dinners. A volunteer can't see a paused senior, the kitchen's sheet or anyone's email address.
- Only a coordinator changes a menu, a senior's details, a food group or the time zone. Coordinators can also make calls, and invite and disable volunteers. An admin is a coordinator who also gives out roles.

What she's offered:
- A form saves the foods that were typed or chosen, and never another in their place.
- No dish is offered if its ingredients or its name has something that she excludes, however either is punctuated, unless that's cleared for each group that the exclusion names. If she excludes a group, each ingredient has to be cleared for it. A clearance excuses only that ingredient or name, and only from that group.
- Every dish that's offered leaves a way to finish her week within her salt limit, and every such dish that isn't ruled out is offered.
- A week is only confirmed with seven dinners from its menu, none of them ruled out, and together within her limit. That stays true until the week begins, whatever is changed meanwhile.

What's saved:
- Each pick is saved as it's made, so any volunteer can resume a call where it stopped.
- A save from an outdated screen is refused, and changes nothing. For a food group, that's any screen that hadn't shown the group's latest change.
- A call's save changes only that senior's order for that week. A pick keeps her other days' dinners that still fit, and "Same as last week" never replaces a dinner that's shown as picked. Neither confirms a week.
- Only a call picks, confirms or skips for her. A coordinator's change or a start only moves a week between confirmed and call back, and one that still fits stays confirmed.
- Once a week has begun, its orders don't change. Once it's over, nor does its menu.
- A correction changes the dish and every ticked copy, or none of them, and never any other dish.

The kitchen:
- It counts only confirmed weeks, and counts each senior once a day.
- In a week under way, the packing list never shows a ruled-out dinner without its mark, and a senior who picked dinners is counted, skipping, paused or warned of.

## Other rules
Weeks and calls:
- A week runs from Monday to Sunday. Screens open at next week, and calls can start as soon as each of its days has a dish.
- Midnight is the charity's, and a new server is on UTC.
- A call's 52 weeks count from this week's Monday. An order that's already saved further ahead stays, and can still become a call back. Menus have no such limit.
- Swapping a dinner in a confirmed week leaves it confirmed. A senior who skips a week keeps her picks, but they have to be confirmed again if she changes her mind.
- A coordinator's change is never refused because of an order. When it spoils a week, only the dinners that no longer fit are taken back, and for too much salt, those that save the most go first. If the change or the pause is undone before anyone picks again, the week is confirmed again by itself. Each start of the server checks the weeks that haven't begun in the same way.
- A dish's reason gives its excluded ingredients, and then its name for any exclusion that's only there, as in "Fish pie has “fish” in its name". It calls a group by its first name, as in "has mature cheddar (dairy)" or "has stock, which hasn't been checked for dairy". If groups leave her nothing on a day, the reason gives one of that day's dishes as an example, and prefers one that's only unchecked.

"Same as last week":
- Last week is the one before the week on the screen, whether or not it has begun, with its order and names as they are at the press.
- The button is there, and its save is accepted, just if last week is confirmed and the week on the screen is open to calls, has a way to fit her, isn't skipped and has a day with no dinner. A day whose pick a change has taken back has none.
- One press is one save. Each day goes by those filled before it, so if salt runs short, the earlier days win. Filling any day counts as picking again, so a call back is then in progress.
- If an earlier release left two dishes of that name on the day, she gets the one that's typed exactly like hers, or else the first, among those that she's offered.
- The screen says which days were filled, and goes to the first open day, or else the read back. A press that fills no day says so, and saves nothing.

Seniors and dishes:
- Salt is in grams of salt, to two decimal places, and the forms say how to convert from sodium. A portion has up to 30 g and a weekly limit is up to 200 g, which catches milligrams that were typed as grams. A week may reach its limit exactly.
- A day has up to six dishes, and each lists at least one ingredient. Dishes are added and removed until the week begins, and can be corrected until it's over.
- No two seniors have the same name and phone, and no two of a day's dishes have the same name. Names are the same if their letters and digits are, without capitals or accents. A pair that an earlier release let in stays, and can still be edited.
- A senior who leaves is paused, and not deleted.
- An exclusion or an ingredient with no letter or digit is refused. Letters of any script count, and so do the vowel signs of Hindi or Thai.
- Such an ingredient from an earlier release stays, even in a copied week, until its dish is corrected. It can't be made a group's food, and its clearance covers just what's typed the same way.
- Such an exclusion from an earlier release rules out only an ingredient that has no letter or digit either. An earlier "eggs/milk" catches neither food, and the Seniors screen asks for it to be put right. Either has to go when she's next edited, though she can still be paused and resumed.
- A correction's copies include this week's earlier days. One with the same salt starts ticked if it has the same ingredients in any order, capitals or punctuation, and someone else's change doesn't untick it. If a ticked one changes or goes, the form refuses the next save, and shows it as it now is.

The forms:
- The forms know the latest 52 menus, past or future. For each name, the dish form suggests the first recipe that was entered in the latest week to have it. Only there do accents, punctuation and inner spaces make another name.
- The senior's form suggests the groups' names. It says which groups each exclusion names, or else what it catches, and warns if that's nothing. Its question before saving leaves out an exclusion that's typed exactly as she already has it. Declining saves nothing, and keeps what was typed.
- Each list of foods names the saved ones that it would remove, including one that another coordinator has just added.
- The page asks before it leaves an unsaved note or senior's form, and confirming a week only goes back to the list if there's no such note. In a senior's form, Back, a reload and Escape ask about any change, including an exclusion that's still being typed, corrected or erased. Declining keeps it all, though a word that was being typed becomes a chip. While suggestions show, Escape only closes them. Cancel never asks.

Food groups:
- There are up to 30, each with one to ten names and up to 300 foods. A name is typed like an exclusion, and a food like an ingredient. No two first names are the same, even as singular and plural.
- A dish's name that her own word matches stays ruled out until it's cleared, even if the group's spelling misses it, as "octopuses" misses Octopus stew.
- A group's own food or name can't be cleared, in the singular or the plural. Anything else that's in the group is cleared one at a time. Clearing all the unchecked ingredients clears just those that were shown, and leaves out any that the same save puts in the group.
- Adding a food or a name withdraws the clearances that it matches, by the rule for ingredients or for names. Retyping one with other capitals or marks isn't adding it.
- A group's screen and the Menu screen's notice cover the weeks that aren't over. The screen also lists the clearances that are on none of those menus, so that any can be withdrawn. The notice counts each of its week's unchecked ingredients once, however many dishes or groups it's unchecked for.
- Before a group or one of its names is removed, the screen names each senior whose exclusion uses it, even if she's paused, and asks. Declining saves nothing. The save is refused if someone else has come to use it since.

The kitchen's sheet:
- Anyone who was missed is named on it, and has to be arranged by hand. Once the week has begun, she's "Not confirmed" if she has picks saved, even ones that a change has taken back, and "No order" if she has none.
- Only a week under way has warnings. First come those about late changes, which are each ruled-out dinner, and too much salt. For an earlier day's dinner, the warning says to phone her. A pause has one warning, in place of those about her salt and her dinners from today on. Then comes one for each senior who is "Not confirmed" and isn't paused, which says that no dinners are coming and to phone her.
- The Seniors, Menu and Groups screens, and another week's sheet, point to this week's warnings, with a line for each of those two kinds.
- If two seniors share a name, the sheet gives each one's phone after it.
- On paper, upright or sideways, each name, phone, dinner and "Don't send" is printed whole within its own column. A word is broken only if it's wider than that.
