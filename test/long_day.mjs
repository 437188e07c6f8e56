#!/usr/bin/env node
// Gives the built server a long day in a large square, with 40 zones and 2,000 readings, and checks
// the range, the verdict and the log that it then sends.
import assert from "node:assert/strict";
import { spawn } from "node:child_process";
import { randomUUID } from "node:crypto";
import { setTimeout as sleep } from "node:timers/promises";

const { PROGRAM, URL: site } = process.env;
const login = { email: "editor@example.com", password: "a-long-password" };
const env = { ...process.env, ADMIN_EMAIL: login.email, ADMIN_PASSWORD: login.password };
const server = spawn(PROGRAM, { env, stdio: "ignore", timeout: 300_000 });
let cookie = "";

async function waitUntilReady() {
  for (let tries = 0; tries < 300; tries++) {
    if (await fetch(`${site}/healthz`).then((reply) => reply.ok, () => false)) return;
    await sleep(100);
  }
  assert.fail("The server didn't start.");
}

async function call(name, args, status = 200) {
  const headers = { cookie, "content-type": "application/json", "idempotency-key": randomUUID() };
  const body = JSON.stringify(args);
  const reply = await fetch(`${site}/_calls/${name}`, { method: "POST", headers, body });
  assert.equal(reply.status, status, name);
  cookie ||= reply.headers.getSetCookie().map((line) => line.split(";")[0]).join("; ");
  return reply.json();
}

async function firstScreen() {
  return (await fetch(site, { headers: { cookie, accept: "text/html" } })).text();
}

// Only the last of a zone's 50 readings is loose, which puts 100 to 200 people in it.
async function fillZone(event_id, number) {
  const details = { name: `Zone ${number}`, area: 100, landmarks: "" };
  const zone_id = await call("zones/add", { event_id, details });
  for (const density of [...Array(49).fill("packed"), "loose"]) {
    await call("readings/record", { event_id, zone_id, density, note: "é".repeat(200) });
  }
}

try {
  await waitUntilReady();
  await call("account/sign_in", login);
  const details = { title: "Rally", place: "Square", claimant: "Union", claimed: 20000 };
  const id = await call("events/add", { details });
  await call("zones/add", { event_id: id, details: { name: "Unread", area: 10, landmarks: "" } });
  await call("events/open", { id, seen: "setting_up" });
  await Promise.all(Array.from({ length: 40 }, (_, number) => fillZone(id, number)));

  const { summaries } = await call("events/list", {});
  assert.deepEqual(summaries[0].readings.map((it) => it.density), Array(40).fill("loose"));
  assert.match(await firstScreen(), />4,000–8,050<.*>No verdict yet\.</s);
  const { readings, zoning } = await call("events/one", { id });
  assert.equal(readings.length, 2000);

  await call("events/close", { id }, 400);
  await call("events/confirm_zones", { id, seen: zoning.revision });
  await call("events/close", { id });
  await call("readings/withdraw", { event_id: id, id: readings.at(-1).id }, 400);
  assert.match(await firstScreen(), />4,000–8,050<.*>Implausible\.</s);
} finally {
  server.kill();
}
