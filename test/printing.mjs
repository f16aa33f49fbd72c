#!/usr/bin/env node
// A page test isn't split into sheets of paper, so this prints the lists and reads each page back.
import assert from "node:assert/strict";
import { test } from "node:test";
import { tripOf, withChromium } from "./chromium.mjs";
import { printedPages } from "./paper.mjs";

const squeezed = (text) => text.replace(/\s/g, "");

// Each sheet lists everyone, so a line's position says which sheet it's on.
function checkPages(trip, pages) {
  const everyone = trip.web.travelers.map(([id]) => id);
  const busOf = new Map(trip.buses.seats);
  const sheets = Array.from({ length: trip.hotels.length + 1 }, () => []);
  for (const [at, page] of pages.entries()) {
    const listed = [...page.matchAll(/Pilgrim(\d+)Woman/g)].map(([, id]) => Number(id));
    const sheet = sheets.findIndex((it) => it.length < everyone.length);
    if (listed.length === 0) continue;
    sheets[sheet].push(...listed);
    if (sheet < trip.hotels.length) {
      const hotel = trip.hotels.length > 1 ? `${trip.hotels[sheet][1].name}: ` : "";
      assert(page.includes(squeezed(`${hotel}Rooming list`)), `Page ${at + 1} names no hotel.`);
    } else {
      const buses = new Set(listed.map((id) => busOf.get(id)));
      assert.equal(buses.size, 1, `Page ${at + 1} isn't just one bus's.`);
      const name = new Map(trip.buses.places).get([...buses][0])?.name ?? "Unplaced";
      const count = everyone.filter((id) => buses.has(busOf.get(id))).length;
      assert(page.includes(squeezed(`${name} ${count}`)), `Page ${at + 1} names no bus.`);
    }
  }

  for (const sheet of sheets) assert.deepEqual(sheet.toSorted((a, b) => a - b), everyone);
}

async function openLists(window) {
  await window.click("Lists");
  await window.until(() => document.querySelector(".lists") !== null);
}

await withChromium(async (open) => {
  const window = await open();
  await test("two hotels and two full buses", async () => {
    await window.load(tripOf({ travelers: 90, hotels: ["Makkah", "Madinah"], rooms: 23, buses: 2 }));
    await window.click("Suggest rooms and buses");
    await window.until(() => JSON.parse(localStorage.getItem("trip")).buses.seats.length === 90);
    await openLists(window);
    checkPages(await window.saved(), await printedPages(window));
  });
});
