// Opens the built page in Chromium, for scripts that change the browser's text size. Stet's own page
// tests can't do that.
import { spawn } from "node:child_process"
import { once } from "node:events"
import { existsSync, mkdtempSync, readFileSync, rmSync } from "node:fs"
import { createServer } from "node:http"
import { tmpdir } from "node:os"
import { delimiter, extname, join } from "node:path"
import { setTimeout as sleep } from "node:timers/promises"

const types = { ".html": "text/html", ".css": "text/css", ".js": "text/javascript", ".svg": "image/svg+xml" }

async function serve(site) {
  const server = createServer((request, reply) => {
    const path = new URL(request.url, "http://site").pathname
    const file = join(site, path === "/" ? "index.html" : path)
    if (!existsSync(file)) return reply.writeHead(404).end()
    reply.writeHead(200, { "content-type": types[extname(file)] ?? "text/plain" }).end(readFileSync(file))
  })

  await once(server.listen(0, "127.0.0.1"), "listening")
  return server
}

function findChromium() {
  const { CHROME, CHROME_PATH, PATH } = process.env
  const names = ["chrome-headless-shell", "chromium", "chromium-browser", "google-chrome"]
  const onPath = names.flatMap(name => PATH.split(delimiter).map(folder => join(folder, name)))
  const found = CHROME || CHROME_PATH || onPath.find(existsSync)
  if (!found) throw new Error("This needs Chromium, on PATH or in CHROME_PATH.")
  return found
}

// Returns a function that sends a DevTools command, and gives its result.
function connect(browser) {
  const waiting = new Map()
  let lastId = 0, unread = ""
  browser.stdio[4].setEncoding("utf8").on("data", text => {
    const messages = (unread + text).split("\0")
    unread = messages.pop()
    for (const message of messages.map(other => JSON.parse(other))) waiting.get(message.id)?.(message)
  })

  return (method, params = {}, sessionId) => new Promise((resolve, reject) => {
    waiting.set(++lastId, ({ result, error }) => error ? reject(new Error(error.message)) : resolve(result))
    browser.stdio[3].write(JSON.stringify({ id: lastId, method, params, sessionId }) + "\0")
  })
}

function tabOf(send, address) {
  // Runs a function in the page.
  async function run(code, ...values) {
    const expression = `(${code})(...${JSON.stringify(values)})`
    const reply = await send("Runtime.evaluate", { expression, awaitPromise: true, returnByValue: true })
    if (reply.exceptionDetails) throw new Error(reply.exceptionDetails.exception.description)
    return reply.result.value
  }

  async function until(code, ...values) {
    for (let tries = 0; tries < 3000; tries++) {
      if (await run(code, ...values)) return
      await sleep(20)
    }

    throw new Error(`Gave up waiting for ${code} with ${values}`)
  }

  async function load() {
    await run(() => { window.isOld = true })
    await send("Page.navigate", { url: address })
    await until(() => !window.isOld && document.querySelector("main") !== null)
  }

  return {
    send,
    run,
    until,
    load,

    async open(saved) {
      await run(text => localStorage.setItem("bakers-words", text), JSON.stringify({ has_sound: false, ...saved }))
      await load()
    },

    press: label => until(label => {
      const top = document.querySelector("dialog[open]") ?? document
      const button = [...top.querySelectorAll("button")].find(other => other.textContent === label)
      button?.click()
      return button !== undefined
    }, label),

    async resize(width, height, textSize) {
      await send("Emulation.setDeviceMetricsOverride", { width, height, deviceScaleFactor: 1, mobile: false })
      await send("Page.setFontSizes", { fontSizes: { standard: textSize } })
      await until((width, size) => {
        return innerWidth === width && parseFloat(getComputedStyle(document.documentElement).fontSize) >= size
      }, width, textSize)
    },
  }
}

export async function withTab(steps) {
  const server = await serve(process.env.SITE)
  const profile = mkdtempSync(join(tmpdir(), "bakers-words-"))
  const flags = ["--headless", "--remote-debugging-pipe", `--user-data-dir=${profile}`]

  // Stet's own tests go by this setting too.
  if (process.env.STET_NO_BROWSER_SANDBOX === "1") flags.push("--no-sandbox")
  const browser = spawn(findChromium(), flags, { stdio: ["ignore", "ignore", "ignore", "pipe", "pipe"] })
  const ended = once(browser, "exit")
  const sendToBrowser = connect(browser)

  async function play() {
    const { targetId } = await sendToBrowser("Target.createTarget", { url: "about:blank" })
    const { sessionId } = await sendToBrowser("Target.attachToTarget", { targetId, flatten: true })
    const send = (method, params) => sendToBrowser(method, params, sessionId)
    await send("Emulation.setEmulatedMedia", { features: [{ name: "prefers-reduced-motion", value: "reduce" }] })
    const tab = tabOf(send, `http://127.0.0.1:${server.address().port}/`)
    await tab.load()
    await steps(tab)
  }

  try {
    await Promise.race([play(), ended.then(() => { throw new Error("Chromium stopped.") })])
  } finally {
    browser.kill()
    await ended
    server.close()
    rmSync(profile, { recursive: true, force: true, maxRetries: 10 })
  }
}
