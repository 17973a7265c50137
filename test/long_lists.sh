#!/bin/sh
# Opens the call list and the kitchen's sheet on the built server, with the longest lists. A request
# is refused if it needs too much memory or time, which a scene doesn't show. The last run has so
# many seniors that it can't fit a copy of the menu or of the food groups for each.
data=$(mktemp -d) || exit
trap 'rm -rf "$data"' EXIT

# Takes the number of seniors, of exclusions for each and of groups, and a word's letter and length.
open_with() {
  DATA="$data/$1" ADMIN_EMAIL=admin@example.com ADMIN_PASSWORD=a-password "$PROGRAM" 2>"$data/log" &
  server=$!
  CLIENT="$(cd "$(dirname "$0")" && pwd)/client.mjs" node --input-type=module - "$@" <<'END'
import assert from "node:assert/strict";

const { begin, call, range, timed } = await import(process.env.CLIENT);
const [seniors, exclusions, groups, letter, length] = process.argv.slice(2).map(arg => isNaN(arg) ? arg : +arg);
const week = await begin();
const word = n => `${100000 + n}`.padStart(length, letter);

for (const n of range(42)) {
  const recipe = { name: `Dish ${n}`, ingredients: range(60).map(i => word(n * 60 + i)), salt: 1 };
  await call("menus/add_dish", { week, day: n % 7, recipe });
}

const ids = [];
for (const n of range(seniors)) {
  const excluded = range(exclusions).map(i => word(10000 + n * 60 + i));
  if (groups > 0) excluded[0] = `group ${n % groups}`;
  const profile = { name: `Senior ${n}`, phone: "555-0100", tips: "", diet: { excluded, salt_limit: 20 } };
  ids.push(await call("seniors/add", { profile }));
}

for (const n of range(groups)) {
  const definition = { names: [`group ${n}`], foods: range(300).map(i => word(500000 + n * 300 + i)) };
  await call("food_groups/add", { to_clear: range(42 * 60).map(word), definition });
}

// The first confirms her week, and the second picks just Monday.
for (const [senior_id, day_count] of [[ids[0], 7], [ids[1], 1]]) {
  const sheet = () => call("call_sheet/get", { week, senior_id });
  for (const day of range(day_count)) {
    const { version, days } = await sheet();
    await call("orders/pick", { seen: version, dish: days[day].offers[0] });
  }

  if (day_count === 7) await call("orders/confirm", { seen: (await sheet()).version });
}

const expected = ids.map((id, n) => [id, ["confirmed", "started"][n] ?? "to_call"]);
const statuses = rows => new Map(rows.map(row => [row.senior_id, row.status]));
assert.deepEqual(statuses((await timed("call_list/get", { week })).calls), new Map(expected));
const { deliveries, uncounted } = await timed("kitchen/sheet", { week });
assert.deepEqual(deliveries.map(delivery => delivery.senior_id), [ids[0]]);
assert.deepEqual(statuses(uncounted), new Map(expected.slice(1)));
END
  result=$?
  kill $server
  wait $server
  return $result
}

open_with 300 60 0 é 60 && open_with 900 0 0 a 20 && open_with 1500 1 30 a 60
