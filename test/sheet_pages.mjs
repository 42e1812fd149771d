#!/usr/bin/env node
// Prints petition sheets to PDF and reads each page, since a page test isn't split into pages.
// To look at the PDFs, name a folder for them in KEEP_PDFS.
import assert from "node:assert/strict";
import { spawn } from "node:child_process";
import { once } from "node:events";
import fs from "node:fs";
import http from "node:http";
import os from "node:os";
import path from "node:path";
import zlib from "node:zlib";

const papers = { Letter: [8.5, 11], A4: [8.27, 11.69], "Letter on its side": [11, 8.5] };
const plainPledge = "By signing, I agree to this closure on this date, within these hours.";
const rainPledge = "By signing, I agree to this closure on this date, or on the rain date instead, within these hours.";
const step = (x, y, toX, toY) => ({ from: { x, y }, to: { x: toX, y: toY } });

// These are the example's. With no signatures, there are 35 doors to ask.
const barricades = [step(7, 7, 8, 7), step(14, 7, 15, 7), step(13, 6, 13, 7), step(10, 7, 10, 8)];
const potluck = { title: "Maple Street Potluck", date: "2027-04-03", closes: "14:00:00", reopens: "20:00:00" };

const titles = [
  { name: "a title", party: potluck, shows: [potluck.title] },
  { name: "no title", party: { ...potluck, title: " " }, shows: ["Block party"] },

  // This fills the first page before any row, and is too tall for a browser to repeat in full.
  { name: "a very long title", party: { ...potluck, title: "Potluck and games ".repeat(70) }, shows: ["Potluck and games ".repeat(10)] },
];

const sheets = titles.flatMap(({ name, party, shows }) => [
  { name: `${name} and no rain date`, party, shows, pledge: plainPledge },
  { name: `${name} and a rain date`, party: { ...party, rain_date: "2027-04-10" }, shows: [...shows, "Rain date", "April 10, 2027"], pledge: rainPledge },
]);

// A PDF doesn't keep the spaces where a line wraps, so texts are compared without any.
const squeeze = text => text.normalize("NFKC").replace(/\s/g, "");

// Each page's text. This reads just the kind of PDF that Chromium writes.
function pageTexts(pdf) {
  const file = pdf.toString("latin1");
  const object = id => file.slice(file.indexOf(`\n${id} 0 obj`)).split("\nendobj")[0];
  const referred = (from, key) => object(from.match(`/${key} (\\d+) 0 R`)[1]);
  const unzip = from => zlib.inflateSync(Buffer.from(from.slice(from.indexOf("stream\n") + 7), "latin1")).toString();
  const hexes = text => [...text.matchAll(/<(\w+)>/g)].map(match => match[1]);

  function letters(font) {
    const found = new Map();
    for (const line of unzip(referred(font, "ToUnicode")).split("endcodespacerange")[1].split("\n")) {
      const codes = hexes(line), [first, last, letter] = codes.map(code => parseInt(code, 16));
      if (codes.length === 2) found.set(first, Buffer.from(codes[1], "hex").swap16().toString("utf16le"));
      if (codes.length === 3) for (let at = first; at <= last; at++) found.set(at, String.fromCharCode(letter + at - first));
    }
    return found;
  }

  return [...file.matchAll(/(\d+) 0 obj\n<<\/Type \/Page\n/g)].map(([, id]) => {
    const page = object(id);
    let font, text = "";
    for (const [, name, glyphs] of unzip(referred(page, "Contents")).matchAll(/\/(F\d+) [\d.]+ Tf|<(\w+)> Tj/g)) {
      if (name) font = letters(referred(page, name));
      else text += glyphs.match(/.{4}/g).map(glyph => font.get(parseInt(glyph, 16))).join("");
    }
    return squeeze(text);
  });
}

const types = { ".html": "text/html", ".js": "text/javascript", ".css": "text/css", ".svg": "image/svg+xml" };
const server = http.createServer((request, response) => {
  const file = path.join(process.env.SITE, request.url === "/" ? "index.html" : request.url);
  if (!fs.existsSync(file)) return response.writeHead(404).end();
  response.writeHead(200, { "content-type": types[path.extname(file)] ?? "text/plain" }).end(fs.readFileSync(file));
});
await once(server.listen(0, "127.0.0.1"), "listening");

const profile = fs.mkdtempSync(path.join(os.tmpdir(), "sheet-pages-"));
const chromium = spawn(
  process.env.CHROME_PATH || process.env.CHROME || "chromium",
  ["--headless", "--no-sandbox", "--lang=en-US", "--remote-debugging-pipe", `--user-data-dir=${profile}`],
  { stdio: ["ignore", "ignore", "ignore", "pipe", "pipe"], timeout: 240_000 },
);

const waiting = [];
let unread = "";
chromium.stdio[4].setEncoding("utf8").on("data", text => {
  const messages = (unread + text).split("\0");
  unread = messages.pop();
  for (const message of messages.map(it => JSON.parse(it))) waiting[message.id]?.(message);
});
const exited = once(chromium, "exit").then(() => ({ error: { message: "Chromium has exited" } }));

async function send(method, params, sessionId) {
  const reply = new Promise(resolve => waiting.push(resolve));
  chromium.stdio[3].write(JSON.stringify({ id: waiting.length - 1, method, params, sessionId }) + "\0");
  const { result, error } = await Promise.race([reply, exited]);
  assert.ok(!error, `${method}: ${error?.message}`);
  return result;
}

// Opens the Doors tab on March 1, 2027, with this party saved.
async function openDoors(party) {
  const deadline = Date.now() + 60_000;
  const { targetId } = await send("Target.createTarget", { url: "about:blank" });
  const { sessionId } = await send("Target.attachToTarget", { targetId, flatten: true });
  const saved = { party: JSON.stringify(party), petition: JSON.stringify({ barricades }) };
  const source = `Date.now = () => Date.UTC(2027, 2, 1, 12); Object.assign(localStorage, ${JSON.stringify(saved)})`;
  await send("Page.enable", {}, sessionId);
  await send("Page.addScriptToEvaluateOnNewDocument", { source }, sessionId);
  await send("Page.navigate", { url: `http://127.0.0.1:${server.address().port}/` }, sessionId);

  const expression = `[...document.querySelectorAll("[role=tab]")].find(tab => tab.textContent == "Doors")?.click();
    document.querySelector(".petition-sheet") != null`;
  while (!(await send("Runtime.evaluate", { expression }, sessionId)).result.value) {
    assert.ok(Date.now() < deadline, "the Doors tab has no sheet");
    await new Promise(resolve => setTimeout(resolve, 50));
  }
  return { targetId, sessionId };
}

try {
  for (const { name, party, shows, pledge } of sheets) {
    const { targetId, sessionId } = await openDoors(party);
    for (const [paper, [paperWidth, paperHeight]] of Object.entries(papers)) {
      const pdf = Buffer.from((await send("Page.printToPDF", { paperWidth, paperHeight }, sessionId)).data, "base64");
      if (process.env.KEEP_PDFS) fs.writeFileSync(path.join(process.env.KEEP_PDFS, `${name}, ${paper}.pdf`), pdf);

      const pages = pageTexts(pdf), sheet = `the sheet with ${name}, on ${paper},`;
      assert.ok(pages.length > 1, `${sheet} has only one page`);
      assert.equal(pages.join("").match(/\d[AB]?(MapleStreet|MapleCourt|WrenCourt|MillLane|TannerRow)(Inside|Cutoff|Noway)/g).length, 35);
      for (const [index, page] of pages.entries()) {
        for (const text of [...shows, "April 3, 2027", "2:00 PM to 8:00 PM", pledge]) {
          assert.ok(page.includes(squeeze(text)), `${sheet} lacks "${text}" on page ${index + 1}`);
        }
        assert.ok(!page.replaceAll(squeeze(pledge), "").includes("Bysigning"), `${sheet} has another pledge on page ${index + 1}`);
        assert.equal(/rain/i.test(page), "rain_date" in party, `${sheet} is wrong about rain on page ${index + 1}`);
      }
      console.log(`${sheet} has ${pages.length} pages, and each says what's being signed`);
    }
    await send("Target.closeTarget", { targetId });
  }
} finally {
  server.close();
  await send("Browser.close").catch(() => {});
  await exited;
  fs.rmSync(profile, { recursive: true, force: true, maxRetries: 5 });
}
