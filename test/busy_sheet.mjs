#!/usr/bin/env node
// Draws and erases on a page that its own work keeps busy.
import assert from "node:assert/strict"
import { arc, check, line, miss, shadedSheet, sleep, through } from "./support/doodler.mjs"

function expectAlong(strokes, path) {
  const missed = miss(strokes.flatMap(stroke => stroke.path), path)
  assert(missed <= 2, `the line misses the hand's path by ${missed.toFixed(1)} pixels`)
}

await check("two circles on a shaded sheet are both round", shadedSheet, async open => {
  const [window, circles] = [await open(), [220, 400].map(x => arc([x, 80], 40, 1, 0.8))]
  for (const circle of circles) {
    await window.drag(circle)
    await sleep(500)
  }

  await window.settle()
  const drawn = (await window.storedStrokes()).slice(shadedSheet.length)
  assert.equal(drawn.length, 2)
  for (const i of [0, 1]) expectAlong([drawn[i]], circles[i])
})

await check("a 13-second zigzag follows the hand all along", [], async open => {
  const window = await open()
  const path = through(Array.from({ length: 33 }, (_, i) => [i % 2 ? 520 : 120, 60 + 15 * i]), 8)
  await window.drag(path)
  await window.settle()
  expectAlong(await window.storedStrokes(), path)
})

const post = line([[320, 20], [320, 100]])
const marked = [...shadedSheet, line([[100, 80]]), post]
await check("an eraser's sweep spares a line that it goes around", marked, async open => {
  const window = await open()
  window.press("e")
  await window.drag([[100, 80]])
  await sleep(300)
  await window.drag(arc([320, 60], 80, 0.5, 0.4).reverse())
  await window.settle()
  assert.deepEqual((await window.storedStrokes()).slice(shadedSheet.length), [post], "it took it")
})
