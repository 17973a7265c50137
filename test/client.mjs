// How the scripts in this folder call the built server.
import assert from "node:assert/strict";
import { setTimeout as sleep } from "node:timers/promises";

const url = process.env.URL;
let cookie = "";

export async function call(path, args = {}) {
  const headers = { "content-type": "application/json", origin: url, cookie };
  const reply = await fetch(`${url}/_calls/${path}`, { method: "POST", headers, body: JSON.stringify(args) });
  const text = await reply.text();
  assert(reply.ok, `${path}: ${reply.status} ${text}`);
  cookie ||= reply.headers.getSetCookie().map(line => line.split(";")[0]).join("; ");
  return text && JSON.parse(text);
}

export async function timed(path, args) {
  console.time(path);
  const result = await call(path, args);
  console.timeEnd(path);
  return result;
}

// Signs in once the server is up. Next week could begin while a script runs, so this returns the one after.
export async function begin() {
  for (let tries = 0; tries < 300; tries++) {
    if (await fetch(`${url}/healthz`).then(reply => reply.ok, () => false)) break;
    await sleep(100);
  }

  cookie = "";
  await call("account/sign_in", { email: "admin@example.com", password: "a-password" });
  const next = (await call("menus/board")).shown.week;
  return new Date(Date.parse(next) + 7 * 86400000).toISOString().slice(0, 10);
}

export const range = count => [...Array(count).keys()];
