#!/usr/bin/env node
// Gives the built server a long day in a large square, with 100 zones and 20,000 readings, and
// checks the range, the verdict, the peak and the log that it then sends.
import assert from "node:assert/strict";
import { spawn } from "node:child_process";
import { randomUUID } from "node:crypto";
import { setTimeout as sleep } from "node:timers/promises";

const { PROGRAM, URL: site } = process.env;
const login = { email: "editor@example.com", password: "a-long-password" };
const env = { ...process.env, ADMIN_EMAIL: login.email, ADMIN_PASSWORD: login.password };
const server = spawn(PROGRAM, { env, stdio: "ignore", timeout: 300_000 });
let cookie = "";

async function waitUntilReady() {
  for (let tries = 0; tries < 300; tries++) {
    if (await fetch(`${site}/healthz`).then((reply) => reply.ok, () => false)) return;
    await sleep(100);
  }
  assert.fail("The server didn't start.");
}

async function call(name, args, status = 200) {
  const headers = { cookie, "content-type": "application/json", "idempotency-key": randomUUID() };
  const body = JSON.stringify(args);
  const reply = await fetch(`${site}/_calls/${name}`, { method: "POST", headers, body });
  assert.equal(reply.status, status, name);
  cookie ||= reply.headers.getSetCookie().map((line) => line.split(";")[0]).join("; ");
  return reply.json();
}

async function firstScreen() {
  return (await fetch(site, { headers: { cookie, accept: "text/html" } })).text();
}

function addZone(event_id, number) {
  return call("zones/add", { event_id, details: { name: `Zone ${number}`, area: 100, landmarks: "" } });
}

// Fifty checkers at a time each visit one zone that many times.
async function recordAll(event_id, zones, density, visits) {
  for (const some of [zones.slice(0, 50), zones.slice(50)]) {
    await Promise.all(some.map(async (zone_id) => {
      for (let visit = 0; visit < visits; visit++) {
        await call("readings/record", { event_id, zone_id, density, note: "é".repeat(200) });
      }
    }));
  }
}

try {
  await waitUntilReady();
  await call("account/sign_in", login);
  const details = { title: "Rally", place: "Square", claimant: "Union", claimed: 30000 };
  const id = await call("events/add", { details });
  await call("zones/add", { event_id: id, details: { name: "Unread", area: 10, landmarks: "" } });
  await call("events/open", { id, seen: "setting_up" });
  const zones = await Promise.all(Array.from({ length: 100 }, (_, number) => addZone(id, number)));

  // Only the last of a zone's 200 readings is loose, which puts 100 to 200 people in it.
  await recordAll(id, zones, "packed", 199);
  await recordAll(id, zones, "loose", 1);
  const period = { start: "2000-01-01T00:00:00Z", end: "2999-01-01T00:00:00Z" };
  await call("events/set_period", { id, seen: 0, period });

  const { summaries } = await call("events/list", {});
  assert.deepEqual(summaries[0].readings.map((it) => it.density), Array(100).fill("loose"));
  assert.match(await firstScreen(), />10,000–20,050<.*>No verdict yet\.</s);
  const { readings, zoning, revision } = await call("events/one", { id });
  assert.equal(readings.length, 20000);
  assert.deepEqual((await call("events/stamp", { id })).revisions, { [id]: revision });

  await call("events/close", { id, seen: 0 }, 400);
  await call("events/confirm_zones", { id, seen: zoning.revision });
  await call("events/close", { id, seen: 0 });
  await call("readings/withdraw", { event_id: id, id: readings.at(-1).id }, 400);
  assert.match(await firstScreen(), />40,000–50,050<.*>Implausible\.<.*10,000 below/s);

  await call("events/open", { id, seen: (await call("events/list", {})).summaries[0].stage });
  await call("events/set_period", { id, seen: 1, period: null });
  await call("events/close", { id, seen: 1 });
  assert.match(await firstScreen(), />10,000–20,050<.*>Implausible\.<.*9,950 above/s);
} finally {
  server.kill();
}
