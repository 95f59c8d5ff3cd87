#!/usr/bin/env node
// Uses two windows at once. A busy window doesn't hear what the other stores, and until it does, its
// own view of the storage is out of date too.
import assert from "node:assert/strict"
import { check, shadedSheet, sleep, through } from "./support/doodler.mjs"

// Each may have to wait for the other, and then catch up with it.
async function settle(windows) {
  for (let i = 0; i < 3; i++) await Promise.all(windows.map(window => window.settle()))
}

await check("a line and a dot that are a second apart are both kept", shadedSheet, async open => {
  const windows = [await open(), await open()]
  await windows[0].drag(through([[50, 50], [250, 50]], 8))
  await sleep(1000)
  await windows[1].drag([[50, 100]])
  await settle(windows)
  for (const window of windows) {
    const drawn = (await window.storedStrokes()).slice(shadedSheet.length)
    assert.equal(`${drawn.map(stroke => stroke.path.at(-1)).sort()}`, "250,50,50,100")
    assert(await window.hasInkNear([150, 50]) && await window.hasInkNear([50, 100]))
  }
})
