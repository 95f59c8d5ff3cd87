#!/usr/bin/env node
// Uses two windows at once. A busy window doesn't hear what the other stores, and until it does,
// its own view of the storage is out of date too.
import assert from "node:assert/strict"
import { check, line, shadedSheet, sleep, through } from "./support/doodler.mjs"

// Each may have to wait for its turn, and then catch up with the others.
async function settle(windows) {
  const settleEach = () => Promise.all(windows.map(window => window.settle()))
  do await settleEach()
  while (await windows[0].run("navigator.locks?.query().then(locks => locks.held.length)"))
  await settleEach()
}

await check("a line and a dot that are a second apart are both kept", shadedSheet, async open => {
  const windows = [await open(), await open()]
  await windows[0].drag(through([[50, 50], [250, 50]], 8))
  await sleep(1000)
  await windows[1].drag([[50, 100]])
  await settle(windows)
  for (const window of windows) {
    const drawn = (await window.storedStrokes()).slice(shadedSheet.length)
    assert.equal(`${drawn.map(stroke => stroke.path.at(-1)).sort()}`, "250,50,50,100")
    assert(await window.hasInkNear([150, 50]) && await window.hasInkNear([50, 100]))
  }
})

await check("no line is lost, however closely three windows draw", [], async open => {
  const windows = [await open(), await open(), await open()]
  for (let round = 0; round < 12; round++) {
    await Promise.all(windows.map(async (window, i) => {
      // They begin together or a few milliseconds apart, and some are held up across the others.
      if ((round >> i) % 2) await window.holdUp(50 + 20 * round)
      else await sleep(50 + i * (round % 3))
      await window.drag([[50 + 40 * round, 100 + 40 * i]])
    }))

    await settle(windows)
    for (const window of windows) {
      assert.equal((await window.storedStrokes()).length, 3 * (round + 1), `in round ${round}`)
    }
  }
})

const post = line([[500, 100], [500, 200]])
await check("a sweep doesn't take a line that its window had yet to show", [post], async open => {
  const windows = [await open(), await open()]

  // The second window hears of this at once, and then takes seconds to show it.
  await windows[0].store([post, ...shadedSheet])
  await sleep(200)
  windows[1].press("e")
  await windows[1].drag(through([[550, 150], [400, 300]], 30))
  await settle(windows)
  assert.equal((await windows[1].storedStrokes()).length, 1 + shadedSheet.length)
  assert(await windows[1].says("your change wasn't taken"), "it gave no message")
})

await check("lines are stored in a browser that has no locks or merged moves", [], async open => {
  const windows = [await open(), await open()]
  for (const [i, window] of windows.entries()) {
    await window.run("delete Navigator.prototype.locks")
    await window.run("delete PointerEvent.prototype.getCoalescedEvents")
    await window.drag(through([[50, 50 + 100 * i], [250, 50 + 100 * i]], 8))
    await settle(windows)
  }

  const ends = (await windows[0].storedStrokes()).map(stroke => stroke.path.at(-1))
  assert.equal(`${ends}`, "250,50,250,150")
})
