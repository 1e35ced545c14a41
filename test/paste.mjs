#!/usr/bin/env node
// Pastes that have a picture or a file in them, which a page test can't make.
import assert from 'node:assert/strict';
import { withTab } from './chromium.mjs';

// There's a run in rows 12 to 21, and it's warm in rows 42 to 61.
const log = ['time\ttemp_c\tpower_w\tdoor', ...Array.from({ length: 60 }, (_, at) => {
  const time = new Date(Date.UTC(2027, 0, 4, 10, 2 * at)).toISOString().slice(0, 16).replace('T', ' ');
  return [time, at < 40 ? '4.0' : '12.0', at >= 10 && at < 20 ? 110 : 2, 'closed'].join('\t');
})].join('\n');

const shown = tab => tab.run(() => ({
  log: document.querySelector('[aria-label=Logs] [aria-pressed=true]').innerText,
  headline: document.querySelector('.verdict h2').innerText,
  refusal: document.querySelector('dialog .alert')?.innerText ?? null,
  draft: document.querySelector('dialog textarea')?.value ?? null,
}));

const opened = { log: 'Your log', headline: '1 warm spell needs explaining', refusal: null, draft: null };

async function open(tab, screen) {
  await tab.restart();
  await tab.click('button', screen);
}

// In the page, gives the focus to the first element of a kind, and lists all the kinds.
function focusOn(wanted) {
  const dialog = document.querySelector('dialog');
  const elements = [...(dialog ?? document).querySelectorAll('a, button, input, select, textarea, [tabindex]')]
    .filter(it => it.checkVisibility() && !it.disabled);
  const kinds = elements.map(it => [it.tagName, it.role ?? it.type, dialog?.localName].filter(Boolean).join(' '));
  if (wanted === 'nothing') {
    document.activeElement.blur();
    getSelection().removeAllRanges();
  }
  elements[kinds.indexOf(wanted)]?.focus();
  return ['nothing', ...kinds];
}

await withTab(async tab => {
  // Rows from a spreadsheet open, whatever was pressed last.
  for (const pressed of [['button', 'Healthy'], ['button', 'Next'], ['[role=tab]', 'Events'], ['.pasted']]) {
    await tab.restart();
    await tab.click(...pressed);
    await tab.paste({ text: log, hasPicture: true });
    assert.deepEqual({ pressed, ...await shown(tab) }, { pressed, ...opened });
  }

  // A picture alone is refused, and the open log stays.
  await tab.click('button', 'Next');
  await tab.paste({ hasPicture: true });
  await tab.waitFor(() => document.querySelector('dialog .alert') !== null);
  assert.deepEqual(await shown(tab), {
    ...opened,
    refusal: "image.png isn't UTF-8 text. Open it in a spreadsheet, and paste its rows.",
    draft: '',
  });

  // Wherever the focus is, a picture makes no difference to the text that it comes with.
  const tried = new Set();
  for (const screen of ['Warm spells', 'Events', 'Thresholds', 'Paste a log', 'How it decides']) {
    await open(tab, screen);
    for (const kind of await tab.run(focusOn, null)) {
      if (tried.has(kind)) continue;
      tried.add(kind);

      const text = kind.startsWith('INPUT') ? '7' : log;
      const outcomes = [];
      for (const hasPicture of [false, true]) {
        await open(tab, screen);
        await tab.run(focusOn, kind);
        await tab.paste({ text, hasPicture });
        outcomes.push({ kind, ...await shown(tab), field: await tab.run(() => document.activeElement.value) });
      }
      assert.deepEqual(outcomes[1], outcomes[0]);
    }
  }
  assert.ok(tried.has('INPUT number') && tried.has('TEXTAREA textarea dialog'), [...tried].join());

  // A file manager may copy a log's name along with it, and it's the file that opens.
  for (const text of ['', 'kitchen.csv']) {
    await open(tab, 'Events');
    await tab.run((text, log) => {
      const clipboardData = new DataTransfer();
      clipboardData.setData('text/plain', text);
      clipboardData.items.add(new File([log], 'kitchen.csv', { type: 'text/csv' }));
      document.activeElement.dispatchEvent(new ClipboardEvent('paste', { clipboardData, bubbles: true }));
    }, text, log);
    await tab.waitFor(() => document.querySelector('.log-name') !== null);
    assert.deepEqual(await shown(tab), { ...opened, log: 'kitchen.csv' });
  }
});
