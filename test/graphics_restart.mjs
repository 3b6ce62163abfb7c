#!/usr/bin/env node
// The pictures come back by themselves when the browser's graphics process restarts.
import { deepEqual } from "node:assert/strict"
import { becomes, test } from "./chromium.mjs"

const accelerated = [
  "--use-gl=angle",
  "--use-angle=swiftshader",
  "--enable-unsafe-swiftshader",
  "--ignore-gpu-blocklist",
  "--enable-gpu-rasterization",
]

// Each canvas's pixels. They're read from a copy, since the browser stops accelerating one that's read.
function pictures(tab, selector) {
  return tab.run(it => [...document.querySelectorAll(it)].map(canvas => {
    const pen = new OffscreenCanvas(80, 50).getContext("2d", { willReadFrequently: true })
    pen.drawImage(canvas, 0, 0, 80, 50)
    return [...pen.getImageData(0, 0, 80, 50).data]
  }), selector)
}

// Returns once the browser has wiped these canvases and restored them.
async function restartGraphics(tab, selector) {
  await tab.run(it => {
    window.unrestored = new Set(document.querySelectorAll(it))
    for (const canvas of unrestored) canvas.oncontextrestored = () => unrestored.delete(canvas)
  }, selector)
  await tab.send("Browser.crashGpuProcess")
  await becomes(() => tab.run(() => unrestored.size), 0, 60)
}

async function expectPicturesBack(tab, selector, count) {
  const drawn = async () => (await pictures(tab, selector)).filter(it => it.some(Boolean)).length
  await becomes(drawn, count)
  const before = await pictures(tab, selector)
  await restartGraphics(tab, selector)
  const changed = async () =>
    (await pictures(tab, selector)).filter((it, i) => `${it}` !== `${before[i]}`).length
  await becomes(changed, 0, 2)
}

await test("the town, the stills and the workshop's town come back", accelerated, async tab => {
  await tab.visit("/?scene=12&film=15")
  await expectPicturesBack(tab, "#town, .strip canvas", 4)
  deepEqual(await tab.texts(".cuts p"), ["3 frames left."])
  await tab.click("Scenes")
  await tab.click("Make a scene")
  await expectPicturesBack(tab, "#lot", 1)
  deepEqual(await tab.texts(".verdict p"), ["Par 4, in 6 ways."])
})
