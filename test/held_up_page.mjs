#!/usr/bin/env node
// Each tool follows generated paths among a grid of dots, while the page hears nothing for all of
// the way or for a part of it.
import assert from "node:assert/strict"
import { check, line, miss, reach, through } from "./support/doodler.mjs"

let seed = 1
function below(count) { return (seed = seed * 48271 % 2147483647) % count }

const dots = Array.from({ length: 49 }, (_, i) => [140 + i % 7 * 60, 140 + Math.floor(i / 7) * 60])

// It goes down through the rows, and along each to some dot.
function wander() {
  const columns = Array.from({ length: 5 }, () => 140 + 60 * below(7))
  const corners = [0, 1, 2, 3].flatMap(row => {
    return [columns[row], columns[row + 1]].map(x => [x, 200 + 60 * row])
  })

  const path = through(corners, 8)
  return { path, chosen: dots.filter(dot => reach(dot, path) < 1) }
}

// It goes between the dots, around the first few in each of four rows.
function loop() {
  const ends = Array.from({ length: 4 }, () => 170 + 60 * below(5))
  const side = ends.flatMap((x, row) => [[x, 170 + 60 * row], [x, 230 + 60 * row]])
  const chosen = dots.filter(([x, y]) => x < ends[(y - 200) / 60])
  return { path: through([[110, 170], ...side, [110, 410], [110, 170]], 8), chosen }
}

async function dragHeldUp(window, path, isPartly) {
  const time = 8 * path.length
  if (isPartly) setTimeout(() => window.holdUp(time / 2), below(time / 2))
  else await window.holdUp(time + 100)
  await window.drag(path)
  await window.settle()
}

function placesOf(strokes) { return strokes.map(stroke => stroke.path[0]) }

const tools = {
  async draw(window, isPartly) {
    const { path } = wander()
    window.press("d")
    await dragHeldUp(window, path, isPartly)
    const missed = miss((await window.storedStrokes()).at(-1).path, path)
    assert(missed <= 2, `the line misses the hand's path by ${missed.toFixed(1)} pixels`)
  },

  async erase(window, isPartly) {
    const { path, chosen } = wander()
    window.press("e")
    await dragHeldUp(window, path, isPartly)
    const left = placesOf(await window.storedStrokes())
    assert.equal(`${left}`, `${dots.filter(dot => !chosen.includes(dot))}`, "it took other dots")
  },

  async swap(window, isPartly) {
    const { path, chosen } = wander()
    for (const key of ["s", "4"]) window.press(key)
    await dragHeldUp(window, path, isPartly)
    const swapped = placesOf((await window.storedStrokes()).filter(it => it.pen == "doze"))
    assert.equal(`${swapped}`, `${chosen}`, "it took other dots")
  },

  async select(window, isPartly) {
    const { path, chosen } = loop()
    window.press("v")
    await dragHeldUp(window, path, isPartly)
    window.press("Delete")
    await window.settle()
    const left = placesOf(await window.storedStrokes())
    assert.equal(`${left}`, `${dots.filter(dot => !chosen.includes(dot))}`, "it took other dots")
  },
}

const grid = dots.map(dot => line([dot]))
for (const [tool, use] of Object.entries(tools)) {
  await check(`${tool} follows the whole path`, grid, async open => {
    for (const isPartly of [false, true, true]) {
      const window = await open()
      await use(window, isPartly)
      await window.store(grid)
      await window.send("Page.close")
    }
  })
}

await check("sweeps that wait their turn are each followed", grid, async open => {
  const window = await open()
  window.press("e")
  await window.holdUp(1500)
  for (const y of [140, 260, 380]) await window.drag(through([[100, y], [540, y]], 8))
  await window.settle()
  const left = placesOf(await window.storedStrokes())
  assert.equal(`${left}`, `${dots.filter(([, y]) => ![140, 260, 380].includes(y))}`)
})

await check("a line goes on to where the button was let go", [], async open => {
  const window = await open()
  window.mouse("mousePressed", [100, 100])
  window.mouse("mouseMoved", [200, 100])
  window.mouse("mouseReleased", [300, 100])
  await window.settle()
  const [stroke] = await window.storedStrokes()
  assert(miss(stroke.path, [[100, 100], [300, 100]]) <= 2, "it stops short")
})
