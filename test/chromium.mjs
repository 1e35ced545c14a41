// Serves the built site on the loopback address, and drives it in Chromium.
import { spawn } from 'node:child_process';
import { once } from 'node:events';
import { mkdtempSync, readFileSync, rmSync } from 'node:fs';
import { createServer } from 'node:http';
import { tmpdir } from 'node:os';
import { extname, join } from 'node:path';
import { setTimeout as sleep } from 'node:timers/promises';

const types = { '.html': 'text/html', '.js': 'text/javascript', '.css': 'text/css' };

async function serve(site) {
  const server = createServer((request, response) => {
    const path = new URL(request.url, 'http://site').pathname.replace(/\/$/, '/index.html');
    try {
      const body = readFileSync(join(site, path));
      response.writeHead(200, { 'content-type': types[extname(path)] ?? 'text/plain' }).end(body);
    } catch {
      response.writeHead(404).end();
    }
  });
  await once(server.listen(0, '127.0.0.1'), 'listening');
  return server;
}

// Returns a function that sends a DevTools command, and waits for its result.
function connect(browser) {
  const waiting = new Map();
  let count = 0, unread = '';
  browser.stdio[4].setEncoding('utf8').on('data', text => {
    const messages = (unread + text).split('\0');
    unread = messages.pop();
    for (const message of messages.map(JSON.parse)) waiting.get(message.id)?.(message);
  });

  return (method, params = {}, sessionId) => new Promise((resolve, reject) => {
    waiting.set(++count, ({ result, error }) =>
      error ? reject(new Error(`${method}: ${error.message}`)) : resolve(result));
    browser.stdio[3].write(JSON.stringify({ id: count, method, params, sessionId }) + '\0');
  });
}

function tabAt(origin, send) {
  const tab = {
    // Calls a function in the page.
    async run(code, ...values) {
      const { result, exceptionDetails } = await send('Runtime.evaluate', {
        expression: `(${code})(...${JSON.stringify(values)})`,
        awaitPromise: true,
        returnByValue: true,
      });
      if (exceptionDetails) throw new Error(exceptionDetails.exception.description);
      return result.value;
    },

    async waitFor(code, ...values) {
      for (let tries = 0; tries < 400; tries++) {
        if (await tab.run(code, ...values).catch(() => false)) return;
        await sleep(50);
      }
      const screen = await tab.run(() => document.querySelector('dialog, .verdict')?.innerText);
      throw new Error(`Gave up on ${code} with ${values}. The page shows: ${screen}`);
    },

    // Opens the page as on a first visit.
    async restart() {
      await tab.run(() => { window.isOld = true; });
      await send('Storage.clearDataForOrigin', { origin, storageTypes: 'local_storage' });
      await send('Page.navigate', { url: origin });
      await tab.waitFor(() => !window.isOld && document.querySelector('.line') !== null);
    },

    async click(selector, text = '') {
      const point = await tab.run((selector, text) => {
        const found = [...document.querySelectorAll(selector)].filter(it => it.innerText.includes(text));
        const box = found.map(it => it.getBoundingClientRect())
          .map(({ x, y, width, height }) => ({ x: x + width / 2, y: y + height / 2 }));
        return box.find(({ x, y }, at) => found[at].contains(document.elementFromPoint(x, y)));
      }, selector, text);
      if (!point) throw new Error(`There's no ${selector} ${text} to click.`);
      for (const type of ['mousePressed', 'mouseReleased']) {
        await send('Input.dispatchMouseEvent', { type, ...point, button: 'left', clickCount: 1 });
      }
      await tab.settle();
    },

    // Puts text, a picture or both on the real clipboard, and presses Ctrl+V.
    async paste({ text, hasPicture }) {
      await tab.run(async (text, hasPicture) => {
        const parts = text ? { 'text/plain': new Blob([text], { type: 'text/plain' }) } : {};
        if (hasPicture) {
          parts['image/png'] = await new OffscreenCanvas(8, 8).getContext('2d').canvas.convertToBlob();
        }
        await navigator.clipboard.write([new ClipboardItem(parts)]);
        window.wasPasted = false;
        addEventListener('paste', () => { window.wasPasted = true; }, { capture: true, once: true });
      }, text, hasPicture);
      const key = { key: 'v', code: 'KeyV', modifiers: 2 };
      await send('Input.dispatchKeyEvent', { type: 'keyDown', ...key, commands: ['paste'] });
      await send('Input.dispatchKeyEvent', { type: 'keyUp', ...key });
      await tab.waitFor(() => window.wasPasted);
      await tab.settle();
    },

    settle: () => tab.run(() => new Promise(done => requestAnimationFrame(() => setTimeout(done, 100)))),
    send,
  };
  return tab;
}

export async function withTab(steps) {
  const server = await serve(process.env.SITE);
  const origin = `http://127.0.0.1:${server.address().port}`;
  const profile = mkdtempSync(join(tmpdir(), 'fridge-'));
  const browser = spawn(
    process.env.CHROME_PATH ?? 'chromium',
    ['--headless', '--no-sandbox', '--disable-background-networking', '--window-size=1280,900',
      '--remote-debugging-pipe', `--user-data-dir=${profile}`],
    { stdio: ['ignore', 'ignore', 'ignore', 'pipe', 'pipe'], timeout: 240_000 },
  );
  const exited = once(browser, 'exit');
  const send = connect(browser);

  async function drive() {
    const permissions = ['clipboardReadWrite', 'clipboardSanitizedWrite'];
    await send('Browser.grantPermissions', { origin, permissions });
    const { targetId } = await send('Target.createTarget', { url: 'about:blank' });
    const { sessionId } = await send('Target.attachToTarget', { targetId, flatten: true });
    await send('Emulation.setFocusEmulationEnabled', { enabled: true }, sessionId);
    await steps(tabAt(origin, (method, params) => send(method, params, sessionId)));
  }

  try {
    await Promise.race([drive(), exited.then(() => { throw new Error('Chromium stopped.'); })]);
  } finally {
    browser.kill();
    server.close().closeAllConnections();
    await exited;
    rmSync(profile, { recursive: true, force: true, maxRetries: 10 });
  }
}
