#!/usr/bin/env node
// Back and Forward get past a dialog's step however it was left, whether or not the browser kept
// the page in memory.
import { deepEqual } from "node:assert/strict"
import { becomes, serve, test } from "./chromium.mjs"

const improvisation = "/?scene=i500&film=84"
const otherSite = await serve(() => "<h1>Elsewhere</h1>")

const shown = tab => tab.run(() => ({
  address: location.href,
  hasDialog: document.querySelector("dialog") !== null,
}))

const [back, forward] = [-1, +1]

async function press(tab, way) {
  const { entries, currentIndex } = await tab.send("Page.getNavigationHistory")
  await tab.send("Page.navigateToHistoryEntry", { entryId: entries[currentIndex + way].id })
}

// One press has to do, unless a dialog reopens. That may only be over `scene`, the step before it.
async function reach(tab, way, goal, scene) {
  await press(tab, way)
  await becomes(() => shown(tab).then(it => it.address === goal || it.hasDialog), true)
  const { address, hasDialog } = await shown(tab)
  if (hasDialog && address !== goal) {
    deepEqual(address, `${scene}#dialog`)
    await press(tab, way)
  }

  await becomes(() => shown(tab), { address: goal, hasDialog: false })
}

// Opens a dialog, leaves it for the destination, and comes Back. Returns the destination's address.
async function leaveAndReturn(tab, destination) {
  const scene = (await shown(tab)).address
  await tab.click("How it works")
  await becomes(async () => (await shown(tab)).hasDialog, true)
  await tab.visit(destination)
  const ahead = (await shown(tab)).address
  await reach(tab, back, scene, scene)
  return ahead
}

// Each of these leaves the dialog's step with nothing to show.
const changes = {
  "a reload": tab => tab.reload(),
  "its address entered again": async tab => tab.visit((await shown(tab)).address),
  "a shot": async tab => {
    for (const button of ["Gap 5", "Shoot at gap 5"]) await tab.click(button)
    await becomes(async () => (await shown(tab)).address.endsWith("film=5"), true)
  },
}

async function getPast(tab, destination, change) {
  await tab.visit("/?scene=3")
  const ahead = await leaveAndReturn(tab, destination)
  await change(tab)
  const scene = (await shown(tab)).address
  await press(tab, forward)
  await becomes(() => shown(tab), { address: ahead, hasDialog: false })

  // A dialog that's opened here mustn't turn up at the older one's step.
  if (!ahead.startsWith(otherSite)) {
    for (const button of ["Scenes", "Close"]) await tab.click(button)
    await becomes(() => shown(tab), { address: ahead, hasDialog: false })
  }

  await reach(tab, back, scene, scene)
  const stills = scene.endsWith("film=5") ? ["start", "gap 5"] : ["start"]
  await becomes(() => tab.texts(".strip .caption"), stills)
}

async function testBrowser(memory, flags) {
  await test(`a movie left for a link, then a reload, ${memory}`, flags, async tab => {
    await tab.visit("/?scene=1&film=43")
    await tab.click("Watch the movie")
    await becomes(async () => (await shown(tab)).hasDialog, true)
    await tab.visit(improvisation)
    await press(tab, back)
    await becomes(() => tab.texts(".set h2 small"), ["Scene 1"])
    await tab.reload()
    await becomes(async () => (await shown(tab)).address.endsWith("film=43"), true)
    await press(tab, forward)
    await becomes(() => tab.texts(".set h2 small, .cuts p, dialog"), [
      "Improvisation 500",
      "All parked in 2 frames, the fewest possible!",
    ])
  })

  // A second press that comes at once cancels the page's own move, as this does.
  await test(`Forward pressed twice at once, ${memory}`, flags, async tab => {
    await tab.visit("/?scene=3")
    const ahead = await leaveAndReturn(tab, improvisation)
    await changes["a shot"](tab)
    const scene = (await shown(tab)).address
    await tab.run(() => { history.back = () => { window.isCanceled = delete history.back } })
    await press(tab, forward)
    await becomes(() => tab.run(() => window.isCanceled), true)
    await reach(tab, forward, ahead, scene)
    await reach(tab, back, scene, scene)
    await becomes(() => tab.texts(".strip .caption"), ["start", "gap 5"])
  })

  await test(`a dialog left for a link, with no Navigation API, ${memory}`, flags, async tab => {
    await tab.send("Page.enable")
    await tab.send("Page.addScriptToEvaluateOnNewDocument", { source: "delete window.navigation" })
    await tab.visit("/?scene=3")
    deepEqual(await tab.run(() => "navigation" in window), false)
    const ahead = await leaveAndReturn(tab, improvisation)
    await changes["a shot"](tab)
    const scene = (await shown(tab)).address
    deepEqual(new URL(scene).search, "?scene=3&film=5")
    await press(tab, forward)
    await becomes(() => shown(tab), { address: ahead, hasDialog: false })
    await becomes(() => tab.texts(".set h2 small"), ["Improvisation 500"])
    await press(tab, back)
    await becomes(() => shown(tab), { address: scene, hasDialog: false })
    await becomes(() => tab.texts(".strip .caption"), ["start", "gap 5"])
  })

  for (const [place, destination] of [
    ["a link", improvisation],
    ["another site", otherSite],
    ["a fragment", "/?scene=3#top"],
  ]) {
    for (const [name, change] of Object.entries(changes)) {
      await test(`a dialog left for ${place}, then ${name}, ${memory}`, flags, tab =>
        getPast(tab, destination, change))
    }
  }
}

await Promise.all([
  testBrowser("with pages kept in memory", []),
  testBrowser("with none kept", ["--disable-features=BackForwardCache"]),
])
