#!/usr/bin/env node
// When the browser refuses to write to the clipboard, Copy link says where else the link is.
import { deepEqual } from "node:assert/strict"
import { becomes, test } from "./chromium.mjs"

function refuseClipboard(tab) {
  const permission = { name: "clipboard-write" }
  return tab.send("Browser.setPermission", { permission, setting: "denied" })
}

await test("the movie's link is the page's own address", [], async tab => {
  await refuseClipboard(tab)
  await tab.visit("/?scene=1&film=43")
  for (const button of ["Watch the movie", "Copy link"]) await tab.click(button)
  await becomes(() => tab.texts(".toast span"), [
    "This browser wouldn't copy it. The page's own address is the link.",
  ])
})

await test("the workshop's link comes by playing it, and the workshop stays open", [], async tab => {
  await refuseClipboard(tab)
  await tab.visit("/?scene=2")
  for (const button of ["Scenes", "Make a scene", "Copy link"]) await tab.click(button)
  await becomes(() => tab.texts(".toast span"), [
    "This browser wouldn't copy it. Play it, and its address is the link.",
  ])
  deepEqual(await tab.texts("dialog[open] h2"), ["Make a scene"])
})
