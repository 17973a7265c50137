#!/bin/sh
# Runs a large charity's week through the built server: 300 seniors, the fullest menu, and eight
# calls at a time. It checks every week that's confirmed, and the kitchen's totals, by its own sums.
# It then adds 15 food groups of 100 foods, with which the call list has to open within a second.
# With those in place, everyone has "Same as last week" for the week after.
data=$(mktemp -d) || exit
DATA="$data/store" ADMIN_EMAIL=admin@example.com ADMIN_PASSWORD=a-password "$PROGRAM" 2>"$data/log" &
server=$!
trap 'kill $server; wait $server; rm -rf "$data"' EXIT

CLIENT="$(cd "$(dirname "$0")" && pwd)/client.mjs" node --input-type=module <<'END'
import assert from "node:assert/strict";

const { begin, call, range, timed } = await import(process.env.CLIENT);
const week = await begin();
const food = n => `food ${100 + (n % 400)}`;
const group = n => `group ${100 + (n % 15)}`;

for (const n of range(42)) {
  const ingredients = range(12).map(i => food(n * 12 + i));
  const recipe = { name: `Dish ${n}`, ingredients, salt: (50 + ((n * 37) % 200)) / 100 };
  await call("menus/add_dish", { week, day: n % 7, recipe });
}

const expected = new Map(range(42).map(n => [`Dish ${n}`, 0]));

async function serve(n) {
  const excluded = [...range(4).map(i => food(n * 7 + i)), ...range(3).map(i => group(n + i))];
  const diet = { excluded, salt_limit: 8 + (n % 6) };
  const senior_id = await call("seniors/add", { profile: { name: `Senior ${n}`, phone: "555-0100", tips: "", diet } });
  const sheet = () => call("call_sheet/get", { week, senior_id });
  let hundredths = 0;
  for (const day of range(7)) {
    // She always takes the saltiest dish, which is the likeliest way to get stuck.
    const { version, days } = await sheet();
    const [dish] = days[day].offers.sort((a, b) => b.recipe.salt - a.recipe.salt);
    assert(!dish.recipe.ingredients.some(name => diet.excluded.includes(name)));
    await call("orders/pick", { seen: version, dish });
    hundredths += Math.round(dish.recipe.salt * 100);
    expected.set(dish.recipe.name, expected.get(dish.recipe.name) + 1);
  }

  assert(hundredths <= diet.salt_limit * 100);
  await call("orders/confirm", { seen: (await sheet()).version });
}

const waiting = range(300);
await Promise.all(range(8).map(async () => {
  while (waiting.length > 0) await serve(waiting.pop());
}));

const { calls } = await timed("call_list/get", { week });
assert.equal(calls.filter(listed => listed.status === "confirmed").length, 300);
const { totals } = await timed("kitchen/sheet", { week });
assert.deepEqual(new Map(totals.map(total => [total.dish.recipe.name, total.portions])), expected);

async function expect_statuses(counts) {
  const start = performance.now();
  const { calls } = await timed("call_list/get", { week });
  assert(performance.now() - start < 1000, "the call list took over a second");
  for (const [status, count] of Object.entries(counts)) {
    assert.equal(calls.filter(listed => listed.status === status).length, count);
  }
}

// Each senior excludes three of the groups, and at first nothing has been checked.
const ids = [];
for (const n of range(15)) {
  const definition = { names: [group(n)], foods: range(100).map(i => `rare thing ${n * 100 + i}`) };
  ids.push(await call("food_groups/add", { to_clear: [], definition }));
}

await expect_statuses({ nothing_fits: 300 });
const shown = await call("group_board/ingredients");
for (const id of ids) await call("food_groups/clear_unchecked", { seen: { id, revision: 1 }, shown });
await expect_statuses({ confirmed: 300 });

const week_after = new Date(Date.parse(week) + 7 * 86400000).toISOString().slice(0, 10);
await call("menus/copy_week", { week: week_after, source: week });
console.time("300 repeats");
for (const { senior_id } of calls) {
  const sheet = week => call("call_sheet/get", { week, senior_id });
  const { days_filled } = await call("orders/repeat_last_week", { seen: (await sheet(week_after)).version });
  assert.deepEqual(days_filled, range(7));
  const [last, repeated] = [await sheet(week), await sheet(week_after)];
  assert.deepEqual(repeated.version.dinners.map(dish => dish.recipe), last.version.dinners.map(dish => dish.recipe));
  assert.deepEqual([last.status, repeated.status], ["confirmed", "started"]);
}
console.timeEnd("300 repeats");

const [favorite] = totals.sort((a, b) => b.portions - a.portions);
await timed("menus/remove_dish", { week, seen: favorite.dish });
assert.equal((await call("kitchen/sheet", { week })).uncounted.length, favorite.portions);
await expect_statuses({ confirmed: 300 - favorite.portions });
END
