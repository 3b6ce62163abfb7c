#!/usr/bin/env node
// With forced colors, numbers and names can be read, and what's chosen can be seen.
import { deepEqual } from "node:assert/strict"
import { setTimeout as sleep } from "node:timers/promises"
import { test } from "./chromium.mjs"

function forceColors(tab, theme) {
  return tab.send("Emulation.setEmulatedMedia", {
    features: [
      { name: "forced-colors", value: "active" },
      { name: "prefers-color-scheme", value: theme },
      { name: "prefers-reduced-motion", value: "reduce" },
    ],
  })
}

// A picture of the screen or of a part of it, with neither the focus nor the pointer on anything.
async function picture(tab, box) {
  await tab.send("Input.dispatchMouseEvent", { type: "mouseMoved", x: 0, y: 0 })
  await tab.run(() => document.activeElement.blur())
  await sleep(100)
  await tab.run(() => document.getAnimations().forEach(it => it.finish()))
  return (await tab.send("Page.captureScreenshot", { clip: box && { ...box, scale: 1 } })).data
}

function boxOf(tab, selector) {
  return tab.run(it => {
    const element = document.querySelector(it)
    element.scrollIntoView({ block: "center" })
    const { x, y, width, height } = element.getBoundingClientRect()
    return { x: x + scrollX, y: y + scrollY, width, height }
  }, selector)
}

// The values of these menus that are cut off, and so look different when a menu is made wider.
async function cutOff(tab, selectors) {
  const found = []
  for (const selector of selectors) {
    const box = await boxOf(tab, selector)
    const { value, width } = await tab.run(it => {
      const menu = document.querySelector(it)
      const style = getComputedStyle(menu)
      const pen = Object.assign(new OffscreenCanvas(1, 1).getContext("2d"), { font: style.font })
      const value = menu.selectedOptions[0].text
      return { value, width: parseFloat(style.paddingLeft) + pen.measureText(value).width }
    }, selector)
    const widen = size =>
      tab.run((it, size) => { document.querySelector(it).style.minWidth = size }, selector, size)

    // This leaves out the border, whose corners aren't drawn quite the same each time.
    const text = { x: box.x + 6, y: box.y + 6, width, height: box.height - 12 }
    const asItIs = await picture(tab, text)
    await widen(`${width + 60}px`)
    if (asItIs !== await picture(tab, text)) found.push(value)
    await widen("")
  }

  return found
}

// The texts in this element that are clipped, or whose pixels have a contrast of under 4.5 to 1.
async function unreadable(tab, selector) {
  await boxOf(tab, selector)
  return tab.run(async (it, png) => {
    const bytes = Uint8Array.from(atob(png), letter => letter.charCodeAt(0))
    const screen = await createImageBitmap(new Blob([bytes]))
    const pen = new OffscreenCanvas(screen.width, screen.height).getContext("2d")
    pen.drawImage(screen, 0, 0)

    const linear = n => n <= 10 ? n / 255 / 12.92 : ((n / 255 + 0.055) / 1.055) ** 2.4
    const contrast = ({ x, y, width, height }) => {
      const { data } = pen.getImageData(x, y + height / 4, width, height / 2)
      const lights = Array.from({ length: data.length / 4 }, (_, i) => {
        const [red, green, blue] = [...data.subarray(4 * i, 4 * i + 3)].map(linear)
        return 0.05 + 0.2126 * red + 0.7152 * green + 0.0722 * blue
      })
      return Math.max(...lights) / Math.min(...lights)
    }

    const isClipped = (box, element) => {
      if (element === null) return false
      const { left, right } = element.getBoundingClientRect()
      const clips = getComputedStyle(element).overflowX !== "visible"
      if (clips && (box.left < left || box.right > right)) return true
      return isClipped(box, element.parentElement)
    }

    const found = []
    const texts = document.createTreeWalker(document.querySelector(it), NodeFilter.SHOW_TEXT)
    while (texts.nextNode()) {
      const { data, parentElement } = texts.currentNode
      if (!/\w/.test(data) || parentElement.closest(":disabled, select, .sr-only")) continue
      if (!parentElement.checkVisibility() || parentElement.offsetWidth <= 1) continue
      const range = new Range()
      range.selectNode(texts.currentNode)
      const box = range.getBoundingClientRect()
      if (isClipped(box, parentElement) || contrast(box) < 4.5) found.push(data)
    }

    return found
  }, selector, await picture(tab))
}

async function openWorkshop(tab) {
  await tab.click("Scenes")
  await tab.click("Make a scene")
}

const [spokes, speed] = [2, 3].map(place => `.fittings label:nth-child(${place}) select`)

async function testTheme(theme) {
  for (const [width, height] of [[1280, 800], [320, 640]]) {
    await test(`the gap, Dot and her wheel are plain, in ${theme} at ${width}`, [], async tab => {
      await forceColors(tab, theme)
      await tab.resize(width, height)
      await tab.visit("/?scene=12")
      const column = async () => picture(tab, await boxOf(tab, ".gap:has(#gap-5)"))
      const unchosen = await column()
      await tab.click("Gap 5")
      const isMarked = await column() !== unchosen

      await openWorkshop(tab)
      const faults = await cutOff(tab, [spokes])
      await tab.click("Dot")
      faults.push(...await unreadable(tab, "[role=tablist]"), ...await cutOff(tab, [spokes, speed]))
      deepEqual({ isMarked, faults }, { isMarked: true, faults: [] })
    })
  }

  // The screen is the narrowest, and tall enough to show everything at once.
  await test(`every screen can be read, in ${theme}`, [], async tab => {
    await forceColors(tab, theme)
    await tab.resize(320, 1600)
    await tab.visit("/?scene=12&film=1583")
    const faults = await unreadable(tab, "body")
    for (const button of ["Watch the movie", "How it works"]) {
      await tab.click(button)
      faults.push(...await unreadable(tab, "dialog"))
      await tab.click("Close")
    }

    await openWorkshop(tab)
    for (const wagon of ["Ada", "Bess", "Clem", "Dot"]) {
      await tab.click(wagon)
      const menus = [".billing select", ".fittings select", spokes, speed]
      faults.push(...await unreadable(tab, "dialog"), ...await cutOff(tab, menus))
    }

    // Scenes then has a homemade scene, which is the open one.
    for (const button of ["Play", "Scenes"]) await tab.click(button)
    faults.push(...await unreadable(tab, "dialog"))
    deepEqual(faults, [])
  })

  await test(`every choice shows, in ${theme}`, [], async tab => {
    await forceColors(tab, theme)
    await tab.visit("/?scene=12")
    const unmarked = []
    const choose = async (selector, ...buttons) => {
      const before = await picture(tab, await boxOf(tab, selector))
      for (const button of buttons) await tab.click(button)
      if (before === await picture(tab, await boxOf(tab, selector))) unmarked.push(selector)
    }

    await choose(".gap:has(#gap-9)", "Gap 9")
    await tab.click("Scenes")
    await choose("dialog li:last-child .scene", "Improvise a scene", "Scenes")
    await tab.visit("/?scene=12")
    await openWorkshop(tab)
    await choose("[role=tab]:nth-child(2)", "Bess")
    await choose(".segmented button", "start")
    deepEqual(unmarked, [])
  })
}

await Promise.all(["light", "dark"].map(testTheme))
