#!/usr/bin/env node
// A stylus puts a figure down on the square that it taps, whether or not it has hovered there.
import assert from "node:assert/strict"
import { onClothA } from "./support/chromium.mjs"

await onClothA({ width: 1440, height: 900, deviceScaleFactor: 2, mobile: false }, async tab => {
  const cloth = await tab.box("#cloth")
  const side = cloth.width / 96
  for (const [column, row, hovers] of [[50, 20, false], [80, 53, true]]) {
    await tab.press("Heart")

    // This is just inside the square's top left corner.
    const pen = { pointerType: "pen", x: cloth.x + column * side + 0.1, y: cloth.y + row * side + 0.1 }
    if (hovers) await tab.send("Input.dispatchMouseEvent", { ...pen, type: "mouseMoved" })
    for (const type of ["mousePressed", "mouseReleased"]) {
      await tab.send("Input.dispatchMouseEvent", { ...pen, type, button: "left", clickCount: 1 })
    }

    await tab.settle()
  }

  assert.deepEqual(await tab.added(), [[47, 17], [77, 50]])
})
