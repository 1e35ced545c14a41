#!/usr/bin/env node
// Pastes that have a picture or a file in them, which a page test can't make.
import assert from 'node:assert/strict';
import { withTab } from './chromium.mjs';

// There's a run in rows 12 to 21, and it's warm in rows 42 to 61.
const log = ['time\ttemp_c\tpower_w\tdoor', ...Array.from({ length: 60 }, (_, at) => {
  const time = new Date(Date.UTC(2027, 0, 4, 10, 2 * at)).toISOString().slice(0, 16).replace('T', ' ');
  return [time, at < 40 ? '4.0' : '12.0', at >= 10 && at < 20 ? 110 : 2, 'closed'].join('\t');
})].join('\n');

const shown = tab => tab.run(() => ({
  log: document.querySelector('[aria-label=Logs] [aria-pressed=true]').innerText,
  headline: document.querySelector('.verdict h2').innerText,
  refusal: document.querySelector('dialog .alert')?.innerText ?? null,
  draft: document.querySelector('dialog textarea')?.value ?? null,
}));

const opened = { log: 'Your log', headline: '1 warm spell needs explaining', refusal: null, draft: null };

await withTab(async tab => {
  // Rows from a spreadsheet open, whatever was pressed last.
  for (const pressed of [['button', 'Healthy'], ['button', 'Next'], ['[role=tab]', 'Events'], ['.pasted']]) {
    await tab.restart();
    await tab.click(...pressed);
    await tab.paste({ text: log, hasPicture: true });
    assert.deepEqual({ pressed, ...await shown(tab) }, { pressed, ...opened });
  }

  // A picture alone is refused, and the open log stays.
  await tab.click('button', 'Next');
  await tab.paste({ hasPicture: true });
  await tab.waitFor(() => document.querySelector('dialog .alert') !== null);
  assert.deepEqual(await shown(tab), {
    ...opened,
    refusal: "image.png isn't UTF-8 text. Open it in a spreadsheet, and paste its rows.",
    draft: '',
  });
});
