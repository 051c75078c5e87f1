// Opens tunnels' and links' pages in stand-in tabs, and checks that they keep up. live_page.sh runs this.
import assert from "node:assert/strict";
import { spawn } from "node:child_process";
import { once } from "node:events";
import { setTimeout as sleep } from "node:timers/promises";
import { Tab } from "./tab.mjs";

const site = `http://127.0.0.1:${process.env.PORT}`;
const admin = { name: "admin", password: "a long password" };
let server, session, key;

async function start() {
  const env = { ...process.env, ADMIN_NAME: admin.name, ADMIN_PASSWORD: admin.password };
  server = spawn(process.env.PROGRAM, { env, stdio: ["ignore", "pipe", "ignore"] });
  const [first] = await Promise.race([once(server.stdout, "data"), once(server, "exit")]);
  assert.match(String(first), /^ready/);
}

async function post(path, caller, body, method = "POST") {
  const headers = { "content-type": "application/json", connection: "close", ...caller };
  const reply = await fetch(site + path, { method, headers, body: JSON.stringify(body) });
  assert.ok(reply.ok, `${path} got ${reply.status}`);
  return reply;
}

async function until(what, isTrue) {
  const deadline = performance.now() + 45_000;
  while (!isTrue()) {
    assert.ok(performance.now() < deadline, `gave up waiting until ${what}`);
    await sleep(5);
  }
}

const postSample = (name, kbps) => post(`/api/tunnels/${name}/samples`, key, { kbps });
const untilShown = (tab, id, text) => until(`#${id} has ${text}`, () => tab.contents(id).includes(text));
const untilLive = (tab) => untilShown(tab, "connection", "Live");
const untilSample = (tab, kbps) => untilShown(tab, "samples", `>${kbps}<`);

// Each check has a new tunnel, and a tab that's open on its page. That tab's script doesn't usually
// get to renew its stream, which would hide a fault in its quicker ways of keeping up.
async function check(name, steps, { interval_seconds = 86_400, longestTimer = 10_000 } = {}) {
  console.log(name);
  const limits = { min_kbps: 100, max_kbps: 900, step_kbps: 100 };
  const policy = { ...limits, threshold_percent: 10, interval_seconds, overflow_samples: 2 };
  await post("/api/tunnels", session, { name, router: "r", policy });
  const tab = await Tab.open(`${site}/tunnels/${name}`, session, longestTimer);
  await untilLive(tab);
  await steps(tab, (kbps) => postSample(name, kbps), name);
  tab.setHidden(true);
}

process.on("exit", () => server.kill("SIGKILL"));
await start();
session = { cookie: (await post("/api/login", {}, admin)).headers.get("set-cookie").split(";")[0] };
key = { authorization: `Bearer ${(await (await post("/api/routers/r/keys", session, {})).json()).key}` };

await check("samples-and-an-overflow-appear", async (tab, sample) => {
  await sample(451);
  await untilSample(tab, 451);
  await sample(452);
  await untilShown(tab, "resizes", "<td>overflow</td>");
  await untilShown(tab, "summary", "<dd>500 kbit/s</dd>");
});

await check("an-interval-end-appears", async (tab, sample) => {
  await sample(451);
  await untilShown(tab, "resizes", "<td>threshold</td>");
}, { interval_seconds: 1 });

await check("changes-during-a-refresh-wait-for-the-next", async (tab, sample) => {
  let held = 0, isReleased = false, events = 0;
  tab.fetchPage = async (send) => {
    const page = await (await send()).text();
    held += 1;
    await until("the page is released", () => isReleased);
    return new Response(page);
  };
  await sample(11);
  await until("a refresh is under way", () => held === 1);

  tab.streams[0].addEventListener("changed", () => (events += 1));
  await sample(12);
  await until("the script has been told", () => events > 0);
  await sleep(200);
  assert.equal(held, 1);
  isReleased = true;
  await untilSample(tab, 12);
});

await check("an-older-page-keeps-its-place", async (tab, sample, name) => {
  for (let kbps = 1; kbps <= 51; kbps++) await sample(kbps);
  await untilSample(tab, 51);
  const query = tab.contents("samples").match(/href='([^']+)'>Older/)[1].replace("&amp;", "&");
  const older = await Tab.open(`${site}/tunnels/${name}${query}`, session, 10_000);
  const before = older.contents("samples");

  await sample(451);
  await untilShown(older, "summary", "Peak of 451");
  assert.equal(older.contents("samples"), before);
  older.setHidden(true);
});

await check("a-hold-comes-and-goes-on-both-pages", async (tab, sample, name) => {
  const { policy } = await (await fetch(`${site}/api/tunnels/${name}`, { headers: session })).json();
  await post("/api/links", session, { name: "core", capacity_kbps: 5100 });
  const onCore = { router: "r", policy, links: ["core"] };
  for (let n = 0; n < 50; n++) await post("/api/tunnels", session, { name: `${n}`, ...onCore });
  await post(`/api/tunnels/${name}`, session, onCore, "PUT");

  // Its name comes after those, so it's on the link's second page.
  const first = await Tab.open(`${site}/links/core`, session, 10_000);
  const second = await Tab.open(site + first.contents("tunnels").match(/href='([^']+)'>More/)[1], session, 10_000);
  await untilLive(second);
  await sample(451);
  await untilShown(tab, "summary", "Held by");
  await untilShown(second, "tunnels", "held by this link");

  await post("/api/links/core", session, { capacity_kbps: 5200 }, "PUT");
  await until("the tunnel's page drops the hold", () => !tab.contents("summary").includes("Held by"));
  await untilShown(first, "summary", "<dd>100 kbit/s</dd>");

  for (const _ of [1, 2]) await postSample("0", 451);
  await untilShown(tab, "summary", "Held by");
  await untilShown(first, "tunnels", ">200<");
  for (const page of [first, second]) page.setHidden(true);
});

await check("a-hidden-tab-disconnects-and-catches-up", async (tab, sample) => {
  tab.setHidden(true);
  assert.equal(tab.openStreams(), 0);
  await sample(11);
  tab.setHidden(false);
  await untilSample(tab, 11);
  assert.equal(tab.openStreams(), 1);
});

await check("a-failed-refresh-is-tried-again", async (tab, sample) => {
  tab.fetchPage = async () => new Response("busy", { status: 503 });
  await sample(11);
  await untilShown(tab, "connection", "Out of date");
  assert.ok(tab.contents("samples").includes("No samples yet"));
  tab.fetchPage = (send) => send();
  await untilSample(tab, 11);
  await untilLive(tab);
});

await check("a-refresh-that-gets-no-answer-is-given-up", async (tab, sample) => {
  tab.fetchPage = (_, { signal }) => new Promise((_, reject) => signal?.addEventListener("abort", reject));
  await sample(11);
  await untilShown(tab, "connection", "Out of date");
  tab.fetchPage = (send) => send();
  await untilSample(tab, 11);
});

await check("a-refused-stream-is-opened-again", async (tab, sample) => {
  tab.fetchStream = async () => new Response("busy", { status: 503 });
  tab.setHidden(true);
  tab.setHidden(false);
  await until("it has been refused twice", () => tab.streams.length > 3);
  assert.match(tab.contents("connection"), /Out of date/);
  tab.fetchStream = (send) => send();
  await untilLive(tab);
  await sample(11);
  await untilSample(tab, 11);
  assert.equal(tab.openStreams(), 1);
});

await check("a-stream-that-goes-silent-is-replaced", async (tab, sample) => {
  tab.silenceStreams();
  await sample(11);
  await untilSample(tab, 11);
  assert.equal(tab.openStreams(), 1);
}, { longestTimer: Infinity });

const headers = { "content-type": "text/event-stream" };
const streamFaults = {
  "is refused": async () => new Response("busy", { status: 503 }),
  "can't connect": () => Promise.reject(new TypeError("network error")),
  "gets no answer": () => new Promise(() => {}),
  "ends at once": async () => new Response("", { headers }),
  "opens and says nothing": async () => new Response(new ReadableStream(), { headers }),
};

const streamLosses = {
  "goes silent": (tab) => tab.silenceStreams(),
  "is given up while hidden": (tab) => [true, false].forEach((hidden) => tab.setHidden(hidden)),
};

await check("however-streams-fail-a-page-says-so-and-recovers", async (_, sample, name) => {
  const cases = [];
  for (const [loss, lose] of Object.entries(streamLosses)) {
    for (const [fault, fetchStream] of Object.entries(streamFaults)) {
      const tab = await Tab.open(`${site}/tunnels/${name}`, session);
      await untilLive(tab);
      tab.fetchStream = fetchStream;
      lose(tab);
      cases.push([`a tab whose stream ${loss}, and whose next ${fault},`, tab]);
    }
  }

  for (const [what, tab] of cases) {
    await until(`${what} says so`, () => tab.contents("connection").includes("Out of date"));
  }

  await sample(11);
  for (const [, tab] of cases) tab.fetchStream = (send) => send();
  for (const [what, tab] of cases) {
    await until(`${what} recovers`, () => tab.contents("connection") === "Live" && tab.contents("samples").includes(">11<"));
    assert.equal(tab.openStreams(), 1);
    tab.setHidden(true);
  }
});

await check("a-page-outlasts-a-restart", async (tab, sample) => {
  server.kill("SIGKILL");
  await once(server, "exit");
  await untilShown(tab, "connection", "Out of date");
  await start();
  await sample(11);
  await untilSample(tab, 11);
  await untilLive(tab);
});

await check("logging-out-reloads-the-page", async (tab, sample) => {
  await post("/logout", session, {});
  await sample(11);
  await until("it reloads", () => tab.reloads > 0);
  assert.ok(tab.contents("samples").includes("No samples yet"));
});

process.exit(0);
