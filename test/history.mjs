#!/usr/bin/env node
// Back and Forward get past a dialog's step however it was left, whether or not the browser kept
// the page in memory.
import { deepEqual } from "node:assert/strict"
import { setTimeout as sleep } from "node:timers/promises"
import { becomes, serve, test } from "./chromium.mjs"

const otherSite = await serve(() => "<h1>Elsewhere</h1>")

const shown = tab => tab.run(() => ({
  address: location.href,
  hasDialog: document.querySelector("dialog") !== null,
}))

// Presses Back or Forward, and waits until the page has shown a real step for a moment.
async function press(tab, way) {
  const { entries, currentIndex } = await tab.send("Page.getNavigationHistory")
  await tab.send("Page.navigateToHistoryEntry", { entryId: entries[currentIndex + way].id })
  await becomes(async () => {
    const before = await shown(tab)
    await sleep(300)
    deepEqual(await shown(tab), before)
    return before.hasDialog || !before.address.endsWith("#dialog")
  }, true)
}

// One extra press is allowed. A dialog may only open over the film that the step before it has.
async function reach(tab, way, goal, scene) {
  for (let presses = 0; presses < 2 && (await shown(tab)).address !== goal; presses++) {
    await press(tab, way)
    const { address, hasDialog } = await shown(tab)
    if (hasDialog) deepEqual(address, `${scene}#dialog`)
  }

  await becomes(() => shown(tab), { address: goal, hasDialog: false }, 10)
}

async function shoot(tab) {
  await tab.click("Shoot at gap 1")
  await becomes(async () => (await shown(tab)).address.endsWith("film=1"), true)
}

// Each of these leaves the dialog's step with nothing to show.
const changes = {
  "a reload": async tab => {
    await tab.send("Page.reload")
    await sleep(300)
  },
  "a shot": shoot,
  "its address entered again": async tab => tab.visit((await shown(tab)).address),
}

async function getPast(tab, destination, change) {
  await tab.visit("/?scene=3")
  let scene = (await shown(tab)).address
  await tab.click("How it works")
  await becomes(async () => (await shown(tab)).hasDialog, true)
  await tab.visit(destination)
  const ahead = (await shown(tab)).address
  await reach(tab, -1, scene, scene)
  await change(tab)
  scene = (await shown(tab)).address
  await reach(tab, +1, ahead, scene)

  // A dialog that's opened here mustn't turn up at the older one's step.
  if (!ahead.startsWith(otherSite)) {
    for (const button of ["Scenes", "Close"]) await tab.click(button)
    await becomes(() => shown(tab), { address: ahead, hasDialog: false })
  }

  await reach(tab, -1, scene, scene)
}

async function testBrowser(memory, flags) {
  for (const [place, destination] of [
    ["a link", "/?scene=i500&film=84"],
    ["another site", otherSite],
    ["a fragment", "/?scene=3#top"],
  ]) {
    for (const [name, change] of Object.entries(changes)) {
      await test(`left for ${place}, then ${name}, ${memory}`, flags, tab =>
        getPast(tab, destination, change))
    }
  }
}

await Promise.all([
  testBrowser("with pages kept in memory", []),
  testBrowser("with none kept", ["--disable-features=BackForwardCache"]),
])
