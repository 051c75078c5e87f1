// Runs on a tunnel's page or a link's. See live.stet.
const connection = document.getElementById("connection");
const outOfDate = "Out of date. Trying again…";
let events = null;
let renewal = null;
let isStale = false;
let isRefreshing = false;

// Changes that arrive during a refresh share the next one.
async function refresh() {
  isStale = true;
  if (isRefreshing) return;
  isRefreshing = true;
  while (isStale) {
    isStale = false;
    try {
      await replaceSections();
      if (events.readyState === EventSource.OPEN) connection.textContent = "Live";
      await sleep(250);
    } catch {
      connection.textContent = outOfDate;
      isStale = true;
      await sleep(3000);
    }
  }
  isRefreshing = false;
}

async function replaceSections() {
  // Later changes wait for this refresh, so it mustn't hang.
  const signal = AbortSignal.timeout(30_000);
  const response = await fetch(location.href, { cache: "no-store", signal });
  if (response.redirected) return location.reload(); // The session has ended.
  if (!response.ok) throw new Error(`status ${response.status}`);

  const fresh = new DOMParser().parseFromString(await response.text(), "text/html");
  for (const section of document.querySelectorAll("section[id]")) {
    const replacement = fresh.getElementById(section.id);
    if (!section.isEqualNode(replacement)) section.replaceWith(replacement);
  }
}

function sleep(ms) {
  return new Promise((resolve) => setTimeout(resolve, ms));
}

// A browser allows only a few connections to a site, so a hidden tab gives its own up.
function connect() {
  events?.close();
  clearTimeout(renewal);
  if (document.hidden) return;

  events = new EventSource(`/api${location.pathname}/events${location.search}`);
  events.addEventListener("changed", refresh);
  events.addEventListener("error", () => {
    connection.textContent = outOfDate;

    // The browser reconnects by itself, unless the server refused it.
    if (events.readyState === EventSource.CLOSED) {
      refresh();
      setTimeout(connect, 3000);
    }
  });

  // A stream can die without an error, and a script can't see its heartbeats. So each is replaced
  // after a while. One that works begins with an event.
  let hasWorked = false;
  events.addEventListener("changed", () => (hasWorked = true));
  renewal = setTimeout(() => {
    if (!hasWorked) connection.textContent = outOfDate;
    connect();
  }, 30_000);
}

document.addEventListener("visibilitychange", connect);
connect();
