// Reads a PDF as Chromium writes one. It's no general reader.
import { inflateSync } from "node:zlib";

// For each page, its text in the order that it's drawn, and the [r, g, b] of each run of that text.
export function readPages(pdf) {
  const source = pdf.toString("latin1");
  const objects = new Map(matches(source, /(\d+) 0 obj\n(.*?)\nendobj/gs));
  const stream = (object, key) => {
    const body = objects.get(object.match(`/${key} (\\d+) 0 R`)[1]);
    return inflateSync(Buffer.from(body.match(/stream\n(.*)\nendstream/s)[1], "latin1")).toString();
  };

  return [...objects.values()].filter((body) => /^<<\/Type \/Page\b/.test(body)).map((page) => {
    const fonts = matches(page, /\/(F\d+) (\d+) 0 R/g)
      .map(([name, id]) => [name, readGlyphs(stream(objects.get(id), "ToUnicode"))]);
    return readContents(stream(page, "Contents"), new Map(fonts));
  });
}

function readContents(contents, fonts) {
  const page = { text: "", inks: [] };
  let glyphs, ink = [0, 0, 0];
  const steps = /\/(F\d+) [\d.]+ Tf|([\d.]+ [\d.]+ [\d.]+) rg|<([0-9A-F]+)> Tj/g;
  for (const [font, color, codes] of matches(contents, steps)) {
    if (font) glyphs = fonts.get(font);
    if (color) ink = color.split(" ").map(Number);
    if (!codes) continue;
    const digits = glyphs.keys().next().value.length;
    for (let at = 0; at < codes.length; at += digits) {
      page.text += glyphs.get(codes.slice(at, at + digits));
    }
    page.inks.push(ink);
  }
  return page;
}

// Maps each of a font's codes, in hex, to the text that it stands for.
function readGlyphs(table) {
  const glyphs = new Map();
  for (const [code, text] of matches(table, /^<(\w+)> <(\w+)>$/gm)) {
    glyphs.set(code, String.fromCharCode(...text.match(/.{4}/g).map(hex)));
  }
  for (const [first, last, text] of matches(table, /^<(\w+)> <(\w+)> <(\w+)>$/gm)) {
    for (let code = hex(first); code <= hex(last); code++) {
      const key = code.toString(16).toUpperCase().padStart(first.length, "0");
      glyphs.set(key, String.fromCharCode(hex(text) + code - hex(first)));
    }
  }
  return glyphs;
}

const hex = (digits) => parseInt(digits, 16);
const matches = (text, pattern) => [...text.matchAll(pattern)].map((match) => match.slice(1));
