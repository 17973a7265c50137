#!/bin/sh
# Runs a large charity's week through the built server: 300 seniors, the fullest menu, and eight
# calls at a time. It checks every week that's confirmed, and the kitchen's totals, by its own sums.
data=$(mktemp -d) || exit
DATA="$data/store" ADMIN_EMAIL=admin@example.com ADMIN_PASSWORD=a-password "$PROGRAM" 2>"$data/log" &
server=$!
trap 'kill $server; wait $server; rm -rf "$data"' EXIT

node --input-type=module <<'END'
import assert from "node:assert/strict";
import { setTimeout as sleep } from "node:timers/promises";

const url = process.env.URL;
let cookie = "";

async function call(path, args = {}) {
  const headers = { "content-type": "application/json", origin: url, cookie };
  const reply = await fetch(`${url}/_calls/${path}`, { method: "POST", headers, body: JSON.stringify(args) });
  const text = await reply.text();
  assert(reply.ok, `${path}: ${reply.status} ${text}`);
  cookie ||= reply.headers.getSetCookie().map(line => line.split(";")[0]).join("; ");
  return text && JSON.parse(text);
}

async function timed(path, args) {
  console.time(path);
  const result = await call(path, args);
  console.timeEnd(path);
  return result;
}

for (let tries = 0; tries < 300; tries++) {
  if (await fetch(`${url}/healthz`).then(reply => reply.ok, () => false)) break;
  await sleep(100);
}

await call("account/sign_in", { email: "admin@example.com", password: "a-password" });
// Next week could begin while this runs, so it takes the one after.
const next = (await call("menus/board")).shown.week;
const week = new Date(Date.parse(next) + 7 * 86400000).toISOString().slice(0, 10);
const range = count => [...Array(count).keys()];
const food = n => `food ${100 + (n % 400)}`;

for (const n of range(42)) {
  const ingredients = range(12).map(i => food(n * 12 + i));
  const recipe = { name: `Dish ${n}`, ingredients, salt: (50 + ((n * 37) % 200)) / 100 };
  await call("menus/add_dish", { week, day: n % 7, recipe });
}

const expected = new Map(range(42).map(n => [`Dish ${n}`, 0]));

async function serve(n) {
  const diet = { excluded: range(4).map(i => food(n * 7 + i)), salt_limit: 8 + (n % 6) };
  const senior_id = await call("seniors/add", { profile: { name: `Senior ${n}`, phone: "555-0100", tips: "", diet } });
  const sheet = () => call("call_sheet/get", { week, senior_id });
  let hundredths = 0;
  for (const day of range(7)) {
    // She always takes the saltiest dish, which is the likeliest way to get stuck.
    const { version, days } = await sheet();
    const [dish] = days[day].offers.sort((a, b) => b.recipe.salt - a.recipe.salt);
    assert(!dish.recipe.ingredients.some(name => diet.excluded.includes(name)));
    await call("orders/pick", { seen: version, dish });
    hundredths += Math.round(dish.recipe.salt * 100);
    expected.set(dish.recipe.name, expected.get(dish.recipe.name) + 1);
  }

  assert(hundredths <= diet.salt_limit * 100);
  await call("orders/confirm", { seen: (await sheet()).version });
}

const waiting = range(300);
await Promise.all(range(8).map(async () => {
  while (waiting.length > 0) await serve(waiting.pop());
}));

const { calls } = await timed("call_list/get", { week });
assert.equal(calls.filter(listed => listed.status === "confirmed").length, 300);
const { totals } = await timed("kitchen/sheet", { week });
assert.deepEqual(new Map(totals.map(total => [total.dish.recipe.name, total.portions])), expected);

const [favorite] = totals.sort((a, b) => b.portions - a.portions);
await timed("menus/remove_dish", { week, seen: favorite.dish });
assert.equal((await call("kitchen/sheet", { week })).uncounted.length, favorite.portions);
END
