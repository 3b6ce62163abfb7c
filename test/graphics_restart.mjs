#!/usr/bin/env node
// The pictures come back by themselves when the browser's graphics process restarts.
import { deepEqual } from "node:assert/strict"
import { becomes, test } from "./chromium.mjs"

const accelerated = [
  "--use-gl=angle",
  "--use-angle=swiftshader",
  "--enable-unsafe-swiftshader",
  "--ignore-gpu-blocklist",
  "--enable-gpu-rasterization",
]

// Each canvas's pixels, from a copy, since the browser stops accelerating one that's read.
function pictures(tab, selector) {
  return tab.run(it => [...document.querySelectorAll(it)].map(canvas => {
    const pen = new OffscreenCanvas(80, 50).getContext("2d", { willReadFrequently: true })
    pen.drawImage(canvas, 0, 0, 80, 50)
    return [...pen.getImageData(0, 0, 80, 50).data]
  }), selector)
}

// Now and then the graphics round a few pixels differently, by about 1 in 255.
function looksLike(picture, other) {
  return picture.reduce((sum, value, i) => sum + Math.abs(value - other[i]), 0) < 200
}

// Returns once the browser has wiped these canvases and restored them.
async function restartGraphics(tab, selector) {
  await tab.run(it => {
    window.unrestored = new Set(document.querySelectorAll(it))
    for (const canvas of unrestored) canvas.oncontextrestored = () => unrestored.delete(canvas)
  }, selector)
  await tab.send("Browser.crashGpuProcess")
  await becomes(() => tab.run(() => [...unrestored].map(it => it.outerHTML)), [], 60)
}

async function expectPicturesBack(tab, selector, count) {
  const drawn = async () => (await pictures(tab, selector)).filter(it => it.some(Boolean)).length
  await becomes(drawn, count)
  const before = await pictures(tab, selector)
  await restartGraphics(tab, selector)
  const changed = async () =>
    (await pictures(tab, selector)).flatMap((it, i) => looksLike(it, before[i]) ? [] : [i])
  await becomes(changed, [], 2)
}

await test("the town, the stills and the workshop's town come back", accelerated, async tab => {
  await tab.visit("/?scene=12&film=15")
  await expectPicturesBack(tab, "#town, .strip canvas", 4)
  deepEqual(await tab.texts(".cuts p"), ["3 frames left."])
  await tab.click("Scenes")
  await tab.click("Make a scene")
  await expectPicturesBack(tab, "#lot", 1)
  deepEqual(await tab.texts(".verdict p"), ["Par 4, in 6 ways."])
})

// With reduced motion nothing is painted again by chance, and nor is the movie once it has ended.
await test("every picture on every screen comes back", accelerated, async tab => {
  const features = [{ name: "prefers-reduced-motion", value: "reduce" }]
  await tab.send("Emulation.setEmulatedMedia", { features })
  await tab.visit("/?scene=2&film=8")

  // Chromium shades a close-up's edges differently the first time, so each is painted twice.
  for (const button of ["Gap 2", "How it works"]) await tab.click(button)
  await becomes(() => tab.run(() => document.querySelector(".help input").focus()), undefined)
  const left = { key: "ArrowLeft", windowsVirtualKeyCode: 37 }
  await tab.send("Input.dispatchKeyEvent", { type: "keyDown", ...left })
  await expectPicturesBack(tab, "canvas", 6)
  await tab.click("Close")
  await tab.click("Watch the movie")
  const isOver = () =>
    tab.run(() => document.querySelector("#screen").ariaLabel.startsWith("The End"))
  await becomes(isOver, true, 120)

  // The last card is shown for a while before the projector stops.
  await tab.run(async () => {
    const pen = document.querySelector("#screen").getContext("2d")
    const reset = pen.reset
    await new Promise(resolve => {
      let timer = setTimeout(resolve, 2000)
      pen.reset = () => {
        clearTimeout(timer)
        timer = setTimeout(resolve, 2000)
        reset.call(pen)
      }
    })
  })
  await expectPicturesBack(tab, "canvas", 6)
  deepEqual(await isOver(), true)
})
