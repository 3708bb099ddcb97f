// Serves a built site on the loopback address, and drives it in Chromium with real keys and clicks.
import { spawn } from 'node:child_process'
import { once } from 'node:events'
import fs from 'node:fs'
import http from 'node:http'
import os from 'node:os'
import path from 'node:path'
import { setTimeout as sleep } from 'node:timers/promises'

export { sleep }

async function serve(site) {
  const server = http.createServer((request, reply) => {
    const file = path.join(site, request.url === '/' ? 'index.html' : path.normalize(request.url))
    if (!fs.existsSync(file)) return reply.writeHead(404).end()
    const type = file.endsWith('.js') ? 'text/javascript' : 'text/html'
    reply.writeHead(200, { 'content-type': type }).end(fs.readFileSync(file))
  })
  await once(server.listen(0, '127.0.0.1'), 'listening')
  return server
}

// Returns a function that makes one call of the DevTools protocol.
function connectTo(browser) {
  const waiting = new Map()
  let lastId = 0
  let unread = ''
  browser.stdio[4].setEncoding('utf8').on('data', data => {
    const messages = (unread + data).split('\0')
    unread = messages.pop()
    for (const message of messages.map(text => JSON.parse(text))) waiting.get(message.id)?.(message)
  })

  return (method, params, sessionId) =>
    new Promise((resolve, reject) => {
      waiting.set(++lastId, it => (it.error ? reject(Error(it.error.message)) : resolve(it.result)))
      browser.stdio[3].write(`${JSON.stringify({ id: lastId, method, params, sessionId })}\0`)
    })
}

export async function openPage(site) {
  const server = await serve(site)
  const profile = fs.mkdtempSync(path.join(os.tmpdir(), 'tracer-'))
  const browser = spawn(
    process.env.CHROME_PATH ?? 'chromium',
    ['--headless', '--no-sandbox', '--remote-debugging-pipe', `--user-data-dir=${profile}`],
    { stdio: ['ignore', 'ignore', 'ignore', 'pipe', 'pipe'] },
  )
  const call = connectTo(browser)
  const { targetId } = await call('Target.createTarget', { url: 'about:blank' })
  const { sessionId } = await call('Target.attachToTarget', { targetId, flatten: true })
  const send = (method, params) => call(method, params, sessionId)

  // Runs a function in the page.
  async function run(code, ...values) {
    const expression = `(${code})(...${JSON.stringify(values)})`
    const reply = await send('Runtime.evaluate', { expression, awaitPromise: true, returnByValue: true })
    if (reply.exceptionDetails) throw Error(`${reply.result.description}\nwith ${values}`)
    return reply.result.value
  }

  const painted = () =>
    run(() => new Promise(done => requestAnimationFrame(() => requestAnimationFrame(done))))

  async function waitFor(selector) {
    const deadline = Date.now() + 120_000
    while (!(await run(it => !!document.querySelector(it), selector).catch(() => false))) {
      if (Date.now() > deadline) throw Error(`${selector} never showed`)
      await sleep(20)
    }

    await painted()
  }

  async function strike(key, text) {
    await send('Input.dispatchKeyEvent', { type: 'keyDown', key, text })
    await send('Input.dispatchKeyEvent', { type: 'keyUp', key })
  }

  const size = { width: 1366, height: 768, deviceScaleFactor: 1, mobile: false }
  await send('Emulation.setDeviceMetricsOverride', size)
  await send('Page.navigate', { url: `http://127.0.0.1:${server.address().port}/` })
  await waitFor('.verdict')

  return {
    type: key => strike(key, key),
    press: key => strike(key).then(painted),
    paste: text => send('Input.insertText', { text }).then(painted),
    selectField: selector => run(it => document.querySelector(it).select(), selector),
    stored: () => run(() => Object.values(localStorage).find(it => it.includes('"diagram"'))),

    async click(selector, text) {
      const place = await run((selector, text) => {
        const all = [...document.querySelectorAll(selector)]
        const target = all.find(it => !text || it.textContent.trim() === text)
        target.scrollIntoView({ block: 'nearest' })
        const { x, y, width, height } = target.getBoundingClientRect()
        return { x: x + width / 2, y: y + height / 2 }
      }, selector, text)
      for (const type of ['mousePressed', 'mouseReleased']) {
        await send('Input.dispatchMouseEvent', { type, ...place, button: 'left', clickCount: 1 })
      }

      await painted()
    },

    async chooseFile(text) {
      await run(text => {
        const [field, chosen] = [document.querySelector('[type=file]'), new DataTransfer()]
        chosen.items.add(new File([text], 'bom.json'))
        field.files = chosen.files
        field.dispatchEvent(new Event('change', { bubbles: true }))
      }, text)
      await waitFor('#import-changes')
    },

    async reload() {
      await run(() => document.body.classList.add('left'))
      await send('Page.reload')
      await waitFor('body:not(.left) .verdict')
    },

    async close() {
      await Promise.all([once(browser, 'exit'), call('Browser.close')])
      server.close()
      fs.rmSync(profile, { recursive: true, maxRetries: 5 })
    },
  }
}
