#!/usr/bin/env node
// A pinch outside the frame magnifies the whole page, so that the screen shows just a part of it.
// The guide still has to be on the screen with the figure, and nothing is put down unseen.
import assert from "node:assert/strict"
import { onClothA } from "./support/chromium.mjs"

function isOnScreen(tab, box) {
  return tab.run(box => {
    const { offsetLeft, offsetTop, width, height } = visualViewport
    const isAcross = box.left > offsetLeft - 1 && box.right < offsetLeft + width + 1
    return isAcross && box.top > offsetTop - 1 && box.bottom < offsetTop + height + 1
  }, box)
}

async function tapSquare(tab, column, row) {
  const cloth = await tab.box("#cloth")
  const side = cloth.width / 96
  const [left, top] = [cloth.x + column * side, cloth.y + row * side]
  const touchPoints = [{ x: left + side / 2, y: top + side / 2 }]
  await tab.send("Input.dispatchTouchEvent", { type: "touchStart", touchPoints })
  await tab.send("Input.dispatchTouchEvent", { type: "touchEnd", touchPoints: [] })
  await tab.settle()
}

for (const [width, height, scale, zooms] of [[390, 800, 2, 0], [844, 340, 4, 0], [844, 340, 2, 2]]) {
  await onClothA({ width, height, deviceScaleFactor: 2, mobile: true }, async tab => {
    await tab.press("Heart")
    await tapSquare(tab, 92, 57)
    for (let count = 0; count < zooms; count++) await tab.press("Zoom in")
    await tab.send("Emulation.setPageScaleFactor", { pageScaleFactor: scale })
    await tab.settle()
    await tab.press("Stitch here")
    assert.deepEqual(await tab.added(), [], "a heart was bought off the screen")

    const { left, top, width: across } = await tab.box("#cloth")
    const side = across / 96
    const middle = { left: left + 92 * side, right: left + 93 * side, top: top + 57 * side, bottom: top + 58 * side }
    for (const box of [middle, await tab.box("#guide"), await tab.box(".choices")]) {
      assert.ok(await isOnScreen(tab, box), "the heart and the guide aren't both on the screen")
    }

    await tab.press("Stitch here")
    assert.deepEqual(await tab.added(), [[89, 54]])
  })
}
