#!/bin/sh
# Opens the call list and the kitchen's sheet on the built server, with the longest lists. A request
# is refused if it needs too much memory or time, which a scene doesn't show.
data=$(mktemp -d) || exit
trap 'rm -rf "$data"' EXIT

# Takes the number of seniors, how many exclusions each has, and a word's letter and length.
open_with() {
  DATA="$data/$1" ADMIN_EMAIL=admin@example.com ADMIN_PASSWORD=a-password "$PROGRAM" 2>"$data/log" &
  server=$!
  CLIENT="$(cd "$(dirname "$0")" && pwd)/client.mjs" node --input-type=module - "$@" <<'END'
import assert from "node:assert/strict";

const { begin, call, range, timed } = await import(process.env.CLIENT);
const [seniors, exclusions, letter, length] = process.argv.slice(2).map(arg => isNaN(arg) ? arg : +arg);
const week = await begin();
const word = n => `${100000 + n}`.padStart(length, letter);

for (const n of range(42)) {
  const recipe = { name: `Dish ${n}`, ingredients: range(60).map(i => word(n * 60 + i)), salt: 1 };
  await call("menus/add_dish", { week, day: n % 7, recipe });
}

const ids = [];
for (const n of range(seniors)) {
  const diet = { excluded: range(exclusions).map(i => word(10000 + n * 60 + i)), salt_limit: 20 };
  ids.push(await call("seniors/add", { profile: { name: `Senior ${n}`, phone: "555-0100", tips: "", diet } }));
}

const listed = rows => rows.map(row => row.senior_id).sort();
assert.deepEqual(listed((await timed("call_list/get", { week })).calls), ids.sort());
assert.deepEqual(listed((await timed("kitchen/sheet", { week })).uncounted), ids);
END
  result=$?
  kill $server
  wait $server
  return $result
}

open_with 300 60 é 60 && open_with 900 0 a 20
