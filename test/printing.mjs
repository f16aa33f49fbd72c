#!/usr/bin/env node
// A page test isn't split into sheets of paper, so this prints the lists and reads each page back.
import assert from "node:assert/strict";
import { test } from "node:test";
import { tripOf, withChromium } from "./chromium.mjs";
import { printedPages } from "./paper.mjs";

const squeezed = (text) => text.replace(/\s/g, "");

// Each sheet lists everyone, so a line's position says which sheet it's on.
function checkPages(trip, pages) {
  const everyone = trip.web.travelers.map(([id]) => id);
  const busOf = new Map(trip.buses.seats);
  const sheets = Array.from({ length: trip.hotels.length + 1 }, () => []);
  for (const [at, page] of pages.entries()) {
    const listed = [...page.matchAll(/Pilgrim(\d+)Woman/g)].map(([, id]) => Number(id));
    const sheet = sheets.findIndex((it) => it.length < everyone.length);
    if (listed.length === 0) continue;
    sheets[sheet].push(...listed);
    if (sheet < trip.hotels.length) {
      const hotel = trip.hotels.length > 1 ? `${trip.hotels[sheet][1].name}: ` : "";
      assert(page.includes(squeezed(`${hotel}Rooming list`)), `Page ${at + 1} names no hotel.`);
    } else {
      const buses = new Set(listed.map((id) => busOf.get(id)));
      assert(!page.includes("mustshare") || !busOf.has(listed[0]), `Page ${at + 1} has cautions too.`);
      assert.equal(buses.size, 1, `Page ${at + 1} isn't just one bus's.`);
      const name = new Map(trip.buses.places).get([...buses][0])?.name ?? "Unplaced";
      const count = everyone.filter((id) => buses.has(busOf.get(id))).length;
      assert(page.includes(squeezed(`${name} ${count}`)), `Page ${at + 1} names no bus.`);
    }
  }

  for (const sheet of sheets) assert.deepEqual(sheet.toSorted((a, b) => a - b), everyone);
}

// Fills the places in turn, as by hand, and leaves out whoever is left over.
function deal(plan, travelers) {
  const slots = plan.places.flatMap(([id, place]) => Array(place.capacity).fill(id));
  plan.seats = slots.slice(0, travelers).map((place, traveler) => [traveler, place]);
}

// `ties` pairs from opposite ends must share a room, and as many others would like to.
function dealt({ beds = 4, ties = 0, longName, ...sizes }) {
  const trip = tripOf(sizes);
  const plans = [...trip.hotels.map(([, hotel]) => hotel.rooms), trip.buses];
  for (const [, room] of plans.slice(0, -1).flatMap((it) => it.places)) room.capacity = beds;
  for (const plan of plans) deal(plan, sizes.travelers);
  for (let first = 0; first < ties * 2; first++) {
    const pair = { first, second: sizes.travelers - 1 - first };
    trip.web.ties.push([pair, { room: first < ties ? "must" : "wish" }]);
  }

  if (longName) {
    trip.name = longName;
    for (const [id, it] of [...trip.hotels, ...trip.buses.places]) it.name = `${id} ${longName}`;
  }

  return trip;
}

const two = ["Makkah", "Madinah"];
const longName = "Dar Al Tawhid Intercontinental, by the King Fahd Gate, ".repeat(4).slice(0, 198);
const shapes = {
  "small buses, and an empty one": { travelers: 7, hotels: ["Hotel"], rooms: 2, buses: 4, seats: 3 },
  "a planeload": { travelers: 450, hotels: two, rooms: 120, buses: 10 },
  "the largest rooms and buses": { travelers: 200, hotels: two, rooms: 3, beds: 99, buses: 3, seats: 99 },
  "pages of the unplaced": { travelers: 150, hotels: [...two, "Jeddah"], rooms: 5, buses: 1 },
  "no rooms or buses": { travelers: 80, hotels: two, rooms: 0, buses: 0 },
  "a caution": { travelers: 90, hotels: two, rooms: 23, buses: 2, ties: 1 },
  "pages of cautions and wishes": { travelers: 200, hotels: two, rooms: 50, buses: 5, ties: 45 },
  "the longest names": { travelers: 60, hotels: two, rooms: 15, buses: 2, longName },
};

async function openLists(window) {
  await window.click("Lists");
  await window.until(() => document.querySelector(".lists") !== null);
}

await withChromium(async (open) => {
  const window = await open();
  await test("two hotels and two full buses", async () => {
    await window.load(tripOf({ travelers: 90, hotels: ["Makkah", "Madinah"], rooms: 23, buses: 2 }));
    await window.click("Suggest rooms and buses");
    await window.until(() => JSON.parse(localStorage.getItem("trip")).buses.seats.length === 90);
    await openLists(window);
    checkPages(await window.saved(), await printedPages(window));
  });

  for (const [title, shape] of Object.entries(shapes)) {
    await test(title, async () => {
      const trip = dealt(shape);
      await window.load(trip);
      await openLists(window);
      const shown = await window.texts(".paper :is(h2, h3, li, p)");
      for (const landscape of [false, true]) {
        const pages = await printedPages(window, { landscape });
        checkPages(trip, pages);
        const printed = pages.join("\n");
        assert.deepEqual(shown.filter((text) => !printed.includes(squeezed(text))), []);
      }
    });
  }
});
