// A stand-in for a browser's tab, with just what src/live.js uses. It loads a page and its script
// from the real server. Its timers run ten times as fast as a browser's.
import assert from "node:assert/strict";
import vm from "node:vm";

const SPEED = 10;

// Knows only the elements that have an id, which mustn't contain another of the same tag.
class Document extends EventTarget {
  hidden = false;

  constructor(html) {
    super();
    this.elements = [...html.matchAll(/<(\w+) id="([^"]+)"[^>]*>(.*?)<\/\1>/gs)].map(
      ([, tag, id, contents]) => new Element(this, tag, id, contents),
    );
  }

  getElementById(id) {
    return this.elements.find((element) => element.id === id) ?? null;
  }

  querySelectorAll(selector) {
    return this.elements.filter((element) => selector === `${element.tag}[id]`);
  }
}

class Element {
  constructor(document, tag, id, contents) {
    Object.assign(this, { document, tag, id, textContent: contents });
  }

  isEqualNode(other) {
    return this.tag === other?.tag && this.id === other.id && this.textContent === other.textContent;
  }

  replaceWith(other) {
    this.document.elements[this.document.elements.indexOf(this)] = other;
    other.document = this.document;
  }
}

// As in the HTML standard, it reconnects after a network error, and gives up after a refusal.
class EventSource extends EventTarget {
  static CONNECTING = 0;
  static OPEN = 1;
  static CLOSED = 2;
  readyState = EventSource.CONNECTING;
  isSilenced = false;
  #closing = new AbortController();

  close() {
    this.readyState = EventSource.CLOSED;
    this.#closing.abort();
  }

  async listen(request) {
    while (this.readyState !== EventSource.CLOSED) {
      const wasAccepted = await this.#read(request).catch(() => true);
      if (this.readyState === EventSource.CLOSED) return;
      this.readyState = wasAccepted ? EventSource.CONNECTING : EventSource.CLOSED;
      this.dispatchEvent(new Event("error"));
      await new Promise((resolve) => setTimeout(resolve, 3000 / SPEED));
    }
  }

  async #read(request) {
    const reply = await request({ signal: this.#closing.signal });
    if (reply.status !== 200 || reply.headers.get("content-type") !== "text/event-stream") return false;
    this.readyState = EventSource.OPEN;

    let unread = "";
    for await (const chunk of reply.body.pipeThrough(new TextDecoderStream())) {
      if (this.isSilenced) continue;
      const events = (unread + chunk).split("\n\n");
      unread = events.pop();
      for (const event of events.filter((lines) => /^data:/m.test(lines))) {
        this.dispatchEvent(new Event(event.match(/^event: ?(.*)/m)?.[1] ?? "message"));
      }
    }
    return true;
  }
}

export class Tab {
  reloads = 0;
  streams = [];

  // A test can replace these, to stand between the script and the server.
  fetchPage = (send) => send();
  fetchStream = (send) => send();

  // The streams that are open now lose all that's sent on them, as when a firewall forgets them.
  silenceStreams() {
    for (const stream of this.streams) stream.isSilenced = true;
  }

  // The script's timers never fire if they're longer than `longestTimer`.
  static async open(href, headers, longestTimer = Infinity) {
    const tab = new Tab();
    const send = (address, options) => fetch(new URL(address, href), { ...options, headers });
    const html = await (await send(href)).text();
    const script = await send(html.match(/<script type="module" src="([^"]+)"/)[1]);
    assert.match(script.headers.get("content-type"), /^text\/javascript/);

    const { pathname, search } = new URL(href);
    tab.document = new Document(html);
    vm.runInNewContext(`"use strict";${await script.text()}`, {
      document: tab.document,
      location: { href, pathname, search, reload: () => void (tab.reloads += 1) },
      fetch: (address, options) => tab.fetchPage(() => send(address, options), options),
      setTimeout: (callback, ms) => (ms <= longestTimer ? setTimeout(callback, ms / SPEED) : null),
      clearTimeout,
      AbortSignal: { timeout: (ms) => AbortSignal.timeout(ms / SPEED) },
      DOMParser: class {
        parseFromString = (text) => new Document(text);
      },
      EventSource: class extends EventSource {
        constructor(address) {
          super();
          tab.streams.push(this);
          this.listen((options) => tab.fetchStream(() => send(address, options)));
        }
      },
    });
    return tab;
  }

  // What's in the element that has this id, as HTML.
  contents(id) {
    return this.document.getElementById(id).textContent;
  }

  openStreams() {
    return this.streams.filter((stream) => stream.readyState !== EventSource.CLOSED).length;
  }

  setHidden(hidden) {
    this.document.hidden = hidden;
    this.document.dispatchEvent(new Event("visibilitychange"));
  }
}
