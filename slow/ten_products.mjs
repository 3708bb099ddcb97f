#!/usr/bin/env node
// Imports ten products of 500 components into the built page, and times its edits by the real
// clock, which a page test doesn't have. Run it on an idle machine:
//
//     stet build && slow/ten_products.mjs site/tmp/site
import { openPage, sleep } from './chromium.mjs'

function billFor(product) {
  const numbers = Array.from({ length: 500 }, (_, i) => i + 1)
  const needs = n => numbers.slice(2 * n - 1, 2 * n + 5).map(used => `lib${used}`)
  const licenses = [{ license: { id: 'Breeze' } }]
  return JSON.stringify({
    bomFormat: 'CycloneDX',
    metadata: { component: { 'bom-ref': 'app', name: product } },
    components: numbers.map(n => ({ 'bom-ref': `lib${n}`, name: `lib${n}`, licenses })),
    dependencies: [
      { ref: 'app', dependsOn: ['lib1'] },
      ...numbers.map(n => ({ ref: `lib${n}`, dependsOn: needs(n) })),
    ],
  })
}

// A step that changes nothing would be quick, so each has to be an edit unless it says otherwise.
async function time(what, limit, step, isEdit = true) {
  const before = await page.stored()
  const start = performance.now()
  await step()
  const seconds = (performance.now() - start) / 1000
  const hasEdited = (await page.stored()) !== before
  const fault = seconds >= limit ? `over ${limit} s` : hasEdited !== isEdit ? 'wrong effect' : ''
  console.log(`${seconds.toFixed(1).padStart(6)} s  ${what}${fault && `  FAILED: ${fault}`}`)
  if (fault) process.exitCode = 1
}

async function find(name) {
  await page.selectField('.find')
  await page.paste(name)
  await page.press('Enter')
}

// The typist waits for each key to be taken, and then 150 ms more. The page has to answer a click.
async function typeOver(field, text) {
  await page.selectField(field)
  for (const key of text) {
    await page.type(key)
    await sleep(150)
  }

  await page.click('[role=tab]', 'Duties')
}

const review = product => page.click('.products button', product)
const copyright = '.fields label:nth-child(3) input'

const page = await openPage(process.argv[2])
try {
  for (let number = 1; number <= 10; number++) {
    await page.click('button', 'File')
    await page.click('[role=menuitem]', 'Import a bill of materials…')
    await page.chooseFile(billFor(`P${number}`))
    await time(`import P${number}`, Infinity, () => page.click('dialog button', 'Import'))
  }

  await find('inkjson')
  await time("type inkjson's copyright", 10, () => typeOver(copyright, 'Quill Software Works'))
  await review('Field Desktop')
  await page.click('[role=tab]', 'Choices')
  await time('pick a license', 3, () => page.click('[aria-label="pixelmill under Hedgerow"]'))
  await review('P3')
  await time('approve P3', 3, () => page.click('.verdict button', 'Approve'))
  await time('reload', 10, () => page.reload(), false)

  // The other kinds of edit get the same limits, with every product approved and inside one of them.
  for (const number of [1, 2, 4, 5, 6, 7, 8, 9, 10]) {
    await review(`P${number}`)
    await page.click('.verdict button', 'Approve')
  }

  await review('P1')
  await find('lib500')
  await time("type lib500's copyright", 10, () => typeOver(copyright, 'Quill Software Works'))
  await time("type lib500's name", 10, () => typeOver('#component-name', 'The last of the libs'))
  await time('mark a box', 3, () => page.click('.segmented button', 'In-house'))
  await time('remove a license', 3, () => page.click('.chip-remove'))
  await page.click('.box[aria-pressed=true]')
  await time('move a box', 3, () => page.press('ArrowDown'))
  await page.click('button', 'Wire into…')
  await time('draw a wire', 3, () => page.click('[role=menuitem]', 'Trail Camera'))
  await time("change a wire's kind", 3, () => page.click('.kinds .kind-network'))
  await time('delete a wire', 3, () => page.click('.inspector button', 'Delete'))
  await time('undo', 3, () => page.click('[aria-label=Undo]'))
  await time('add a box', 3, () => page.click('button', 'Add component'))
  await time('delete a box', 3, () => page.click('.inspector button', 'Delete'))
  await time('light up a path', Infinity, () => page.click('.source'), false)
  await page.click('[role=tab]', 'Policy')
  await time('tick the policy', 3, () => page.click('[aria-label="Breeze: Give credit crosses Network"]'))
} finally {
  await page.close()
}
