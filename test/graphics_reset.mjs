#!/usr/bin/env node
// Once the browser has restarted its graphics process, everything is drawn as it was before.
import assert from "node:assert/strict"
import { createHash } from "node:crypto"
import { onClothA, until } from "./support/chromium.mjs"

const laptop = { width: 1280, height: 800, deviceScaleFactor: 1, mobile: false }

const digest = text => createHash("sha256").update(text).digest("hex")

async function drawn(tab, canvas) {
  return digest(await tab.run(canvas => document.querySelector(canvas).toDataURL(), canvas))
}

// The file that Download offers, if it offers one.
async function downloaded(tab) {
  await tab.sendToBrowser("Browser.setDownloadBehavior", { behavior: "deny" })
  await tab.run(() => {
    window.offered = null
    window.makeAddress ??= URL.createObjectURL
    URL.createObjectURL = file => makeAddress((window.offered = file))
  })
  await tab.press("Download")
  await until("a file was offered", () => tab.run(() => !!offered))
  return digest(await tab.run(async () => new Uint8Array(await offered.arrayBuffer()).join()))
}

async function resetGraphics(tab) {
  await tab.run(() => {
    window.unrestored = new Set(document.querySelectorAll("canvas"))
    for (const canvas of unrestored) canvas.oncontextrestored = () => unrestored.delete(canvas)
  })
  await tab.sendToBrowser("Browser.crashGpuProcess")
  await until("the browser gave the canvases back", () => tab.run(() => unrestored.size == 0))
  await tab.settle()
}

await onClothA(laptop, async tab => {
  // With nothing swaying, a game that's at rest is always drawn alike.
  await tab.send("Emulation.setEmulatedMedia", {
    features: [{ name: "prefers-reduced-motion", value: "reduce" }],
  })
  for (const button of ["Heart", "Stitch here", "Save picture"]) await tab.press(button)
  const cloth = await drawn(tab, "#cloth")
  const picture = await drawn(tab, "#keepsake")
  const file = await downloaded(tab)

  await resetGraphics(tab)
  assert.equal(await drawn(tab, "#keepsake"), picture, "the open picture has changed")
  assert.equal(await downloaded(tab), file, "its download has changed")
  await tab.press("Keep stitching")
  assert.equal(await drawn(tab, "#cloth"), cloth, "the paused cloth has changed")

  for (const button of ["Hurry", "Resume"]) await tab.press(button)
  await until("the heart was finished", () => tab.run(() => !document.querySelector(".queue li")))
  await tab.press("Pause")
  const stitched = await drawn(tab, "#cloth")
  await tab.reload()
  assert.equal(stitched, await drawn(tab, "#cloth"), "the needle has left a smear")
})

// Between them, these use every kind of stamp: the linen, crosses, patterns and ornaments.
const scenes = {
  "a figure that's partly stitched": ["Poppy", "Stitch here", "Resume", "Pause"],
  "a mirrored pattern in the hand": ["Hen", "Mirror"],
  "an ornament in the hand": ["Border", "Pick it up"],
  "an ornament in an open picture": ["Border", "Pick it up", "Stitch here", "Resume", "Pause", "Save picture"],
}

for (const [scene, buttons] of Object.entries(scenes)) {
  await onClothA(laptop, async tab => {
    for (const button of buttons) await tab.press(button)
    const everyCanvas = async () =>
      digest(await tab.run(() => [...document.querySelectorAll("canvas")].map(one => one.toDataURL()).join()))
    const before = await everyCanvas()
    for (const reset of ["first", "second"]) {
      await resetGraphics(tab)
      assert.equal(await everyCanvas(), before, `${scene} has changed at the ${reset} reset`)
    }
  })
}

// Until the browser can draw again, Download says that it can't, and offers no blank picture.
await onClothA(laptop, async tab => {
  await tab.press("Save picture")
  await tab.run(() => {
    document.querySelector("#keepsake").oncontextlost = () => document.querySelector("dialog form").requestSubmit()
  })
  await resetGraphics(tab)
  assert.match(await tab.run(() => document.body.innerText), /This browser couldn't make the picture/)
})
