// Prints a window, and reads the text back from the PDF that Chromium makes of it.
import { inflateSync } from "node:zlib";

// The text on each sheet of A4, with no spaces, since a PDF needn't have any.
export async function printedPages(window, { landscape = false } = {}) {
  const paper = { paperWidth: 8.27, paperHeight: 11.69, landscape };
  const pdf = Buffer.from((await window.send("Page.printToPDF", paper)).data, "base64");
  const objects = new Map();
  for (const [, id, body] of pdf.toString("latin1").matchAll(/(\d+) 0 obj\n(.*?)\nendobj\n/gs)) {
    objects.set(id, body);
  }

  const stream = (body, key) => {
    const object = objects.get(body.match(`/${key} (\\d+) 0 R`)[1]);
    const packed = object.match(/stream\n(.*)\nendstream/s)[1];
    return inflateSync(Buffer.from(packed, "latin1")).toString("latin1");
  };

  const pages = [...objects.values()].filter((body) => body.startsWith("<</Type /Page\n"));
  return pages.map((page) => {
    let letters;
    let text = "";
    for (const [, font, glyphs] of stream(page, "Contents").matchAll(/\/(F\d+) \S+ Tf|<(\w+)>/g)) {
      if (font) letters = lettersOf(stream(objects.get(page.match(`/${font} (\\d+)`)[1]), "ToUnicode"));
      else for (const glyph of glyphs.match(/..../g)) text += letters.get(parseInt(glyph, 16));
    }

    return text.replace(/\s/g, "");
  });
}

// What each glyph of a font stands for. A line gives one glyph, or the first and last of a run.
function lettersOf(table) {
  const letters = new Map();
  for (const [, first, last, codes] of table.matchAll(/^<(\w+)> (?:<(\w+)> )?<(\w+)>$/gm)) {
    const [from, to] = [first, last ?? first].map((it) => parseInt(it, 16));
    for (let glyph = from; glyph <= to; glyph++) {
      const units = codes.match(/..../g).map((it) => parseInt(it, 16) + glyph - from);
      letters.set(glyph, String.fromCharCode(...units));
    }
  }

  return letters;
}
