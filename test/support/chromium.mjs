// Drives the built site through Chromium's DevTools, for the few things that a page test can't do.
import { spawn } from "node:child_process"
import { once } from "node:events"
import fs from "node:fs"
import http from "node:http"
import os from "node:os"
import path from "node:path"
import { setTimeout as sleep } from "node:timers/promises"

const clothA = fs.readFileSync(new URL("cloth_a.json", import.meta.url), "utf8")
const types = { ".html": "text/html", ".js": "text/javascript", ".css": "text/css" }
const patienceMs = 30_000

export { sleep }

// Waits for something that should soon be true, and fails if it isn't.
export async function until(what, isTrue) {
  const deadline = Date.now() + patienceMs
  while (!(await isTrue())) {
    if (Date.now() > deadline) throw new Error(`It never came true that ${what}.`)
    await sleep(100)
  }
}

// Opens cloth A, paused, on a device that's given as for Emulation.setDeviceMetricsOverride.
export async function onClothA(device, play) {
  const server = http.createServer(serve).listen(0, "127.0.0.1")
  await once(server, "listening")
  const profile = fs.mkdtempSync(path.join(os.tmpdir(), "sampler-"))
  const flags = ["--headless", "--no-sandbox", "--remote-debugging-pipe", `--user-data-dir=${profile}`]
  const chromium = spawn(process.env.CHROME_PATH ?? process.env.CHROME ?? "chromium", flags, {
    stdio: ["ignore", "ignore", "ignore", "pipe", "pipe"],
    timeout: 6 * patienceMs,
  })
  const closed = once(chromium, "exit")
  const send = connect(chromium)
  try {
    const { targetId } = await send("Target.createTarget", { url: "about:blank" })
    const { sessionId } = await send("Target.attachToTarget", { targetId, flatten: true })
    const tab = new Tab(send, sessionId)
    await tab.send("Page.enable")
    await tab.send("Emulation.setDeviceMetricsOverride", device)
    await tab.send("Page.addScriptToEvaluateOnNewDocument", {
      source: `localStorage.sampler ??= ${JSON.stringify(clothA)}`,
    })
    await tab.open(`http://127.0.0.1:${server.address().port}/index.html`)
    await play(tab)
  } finally {
    send("Browser.close")
    await closed
    server.close()
    fs.rmSync(profile, { recursive: true, force: true, maxRetries: 10 })
  }
}

function serve(request, response) {
  fs.readFile(path.join(process.env.SITE, path.normalize(request.url)), (error, body) => {
    response.writeHead(error ? 404 : 200, { "content-type": types[path.extname(request.url)] ?? "" })
    response.end(body)
  })
}

function connect(chromium) {
  const waiting = []
  let unread = ""
  chromium.stdio[4].setEncoding("utf8").on("data", text => {
    const messages = (unread + text).split("\0")
    unread = messages.pop()
    for (const reply of messages.map(message => JSON.parse(message))) waiting[reply.id]?.(reply)
  })

  return (method, params, sessionId) =>
    new Promise((resolve, reject) => {
      const id = waiting.length
      waiting.push(({ error, result }) => (error ? reject(new Error(error.message)) : resolve(result)))
      chromium.stdio[3].write(JSON.stringify({ id, method, params, sessionId }) + "\0")
    })
}

class Tab {
  constructor(send, sessionId) {
    this.sendToBrowser = send
    this.send = (method, params) => send(method, params, sessionId)
  }

  async open(url) {
    await this.send("Page.navigate", { url })
    await until("the page opened", () => this.run(() => !!document.querySelector("#cloth")))
    await this.press("Pause")
  }

  async reload() {
    await this.open(await this.run(() => location.href))
  }

  // Calls a function in the page.
  async run(code, ...args) {
    const { result, exceptionDetails } = await this.send("Runtime.evaluate", {
      expression: `(${code})(...${JSON.stringify(args)})`,
      awaitPromise: true,
      returnByValue: true,
    })
    if (exceptionDetails) throw new Error(result.description)
    return result.value
  }

  // Lets the page draw, and waits long enough that the next press isn't taken for a double one.
  async settle() {
    await sleep(600)
    await this.run(() => new Promise(done => requestAnimationFrame(() => requestAnimationFrame(done))))
  }

  // Presses the button whose words begin with these, wherever it is.
  async press(words) {
    await this.run(words => {
      const buttons = [...document.querySelectorAll("button")]
      buttons.find(button => (button.ariaLabel ?? button.textContent).startsWith(words)).click()
    }, words)
    await this.settle()
  }

  box(selector) {
    return this.run(selector => document.querySelector(selector).getBoundingClientRect().toJSON(), selector)
  }

  // The top left squares of the figures that have been added to cloth A.
  added() {
    return this.run(() =>
      JSON.parse(localStorage.sampler)
        .game.sampler.figures.slice(10)
        .map(({ placement }) => [placement.left, placement.top]),
    )
  }
}
