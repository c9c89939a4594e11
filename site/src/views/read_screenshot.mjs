#!/usr/bin/env node
// Answers the Screenshots port of ink.tests, since a test can't open a file or decode a PNG.
import { readFileSync } from "node:fs";
import { createInterface } from "node:readline";
import { inflateSync } from "node:zlib";

const channels = 3;

// Returns each row's red, green and blue bytes.
function decode(png) {
  const [depth, colorType, , , interlace] = png.subarray(24, 29);
  if (depth !== 8 || colorType !== 2 || interlace !== 0) throw new Error("it isn't plain RGB");

  const chunks = [];
  for (let at = 8; at < png.length; at += 12 + png.readUInt32BE(at)) {
    const body = png.subarray(at + 8, at + 8 + png.readUInt32BE(at));
    if (png.toString("latin1", at + 4, at + 8) === "IDAT") chunks.push(body);
  }

  const bytes = inflateSync(Buffer.concat(chunks));
  const rowSize = png.readUInt32BE(16) * channels;
  const rows = [];
  for (let at = 0; at < bytes.length; at += 1 + rowSize) {
    const row = bytes.subarray(at + 1, at + 1 + rowSize);
    const above = rows.at(-1) ?? Buffer.alloc(rowSize);
    for (let i = 0; i < rowSize; i++) {
      row[i] += predict(bytes[at], row[i - channels] ?? 0, above[i], above[i - channels] ?? 0);
    }
    rows.push(row);
  }
  return rows;
}

// A PNG stores each byte as its difference from one of five guesses.
function predict(filter, left, up, corner) {
  if (filter < 4) return [0, left, up, (left + up) >> 1][filter];
  const error = (guess) => Math.abs(left + up - corner - guess);
  return [left, up, corner].reduce((best, next) => (error(next) < error(best) ? next : best));
}

function crop(name, left, top, width, height) {
  const rows = decode(readFileSync(`tmp/screenshots/${name}.png`)).slice(top, top + height);
  const parts = rows.map((row) => row.subarray(left * channels, (left + width) * channels));
  return Buffer.concat(parts).toString("base64");
}

for await (const line of createInterface({ input: process.stdin })) {
  const { reset, args } = JSON.parse(line);
  try {
    console.log(JSON.stringify({ ok: reset ? null : crop(...args) }));
  } catch (error) {
    console.log(JSON.stringify({ stop: error.message }));
  }
}
