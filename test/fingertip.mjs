#!/usr/bin/env node
// A page test's finger has no width, and a browser may slide a wide one onto a button nearby. So
// these tests tap the built page with a wide one.
import assert from "node:assert/strict";
import { test } from "node:test";
import { withPhone } from "./support/phone.mjs";

const fingertip = 15;

// The middle of the red mark on a shopper's hole. This runs in the page.
function findHole() {
  const canvas = document.querySelector("canvas"), box = canvas.getBoundingClientRect();
  const { data } = canvas.getContext("2d").getImageData(0, 0, canvas.width, canvas.height);
  const xs = [], ys = [];
  for (let pixel = 0; pixel < data.length / 4; pixel++) {
    if (data.subarray(4 * pixel, 4 * pixel + 3).join() !== "255,59,48") continue;
    xs.push(pixel % canvas.width);
    ys.push(Math.floor(pixel / canvas.width));
  }

  const middle = all => (Math.min(...all) + Math.max(...all) + 1) / 2 / devicePixelRatio;
  return { x: box.x + middle(xs), y: box.y + middle(ys) };
}

async function aWideTapPlugsAHole(phone) {
  await phone.open(740, 304);
  await phone.press("Open the shop");
  while (await phone.text("[role=timer]") !== "1:05") await phone.play(0.1);
  while (await phone.text("#ledger dd") !== "24 40 1 0 0") await phone.play(0.1);
  assert.equal(await phone.text("[role=timer]"), "1:05");
  assert.equal(await phone.text(".advice"), "Plug the hole, or 2 oranges will fall!");

  await phone.tap(await phone.run(findHole), fingertip);
  assert.equal(await phone.text("#ledger dd"), "23 41 1 0 0");
  await phone.play(3);
  assert.equal(await phone.text("#ledger div:last-child"), "Discarded0");
}

async function openWeekWithThreeDisplays(phone, width, height) {
  await phone.open(width, height);
  await phone.press("Keep the shop for a week");
  for (const label of ["Add a display", "Add it", "Add a display", "Add it"]) {
    await phone.press(label);
  }
}

async function aWideTapPutsAnOrangeBack(phone) {
  const [orange, topRow] = [{ x: 95, y: 154 }, 377];
  for (const x of [143, 160, 175, 198]) {
    await openWeekWithThreeDisplays(phone, 390, 700);
    await phone.tap(orange, fingertip);
    assert.equal(await phone.text("#ledger dd"), "24 40 1 0 0");
    await phone.tap({ x, y: topRow }, fingertip);
    assert.equal(await phone.text("#ledger dd"), "25 40 0 0 0");
  }
}

// Points of the picture that are within a fingertip of a plate or a button. This runs in the page.
function findPointsNearControls() {
  const points = [];
  for (const control of document.querySelectorAll(".plate, header button")) {
    const { left, right, top, bottom, width } = control.getBoundingClientRect();
    for (const gap of [2, 12]) {
      for (const x of [left + 0.2 * width, right - 0.2 * width]) {
        points.push({ x, y: top - gap }, { x, y: bottom + gap });
      }

      for (const x of [left - gap, right + gap]) points.push({ x, y: (top + bottom) / 2 });
    }
  }

  return points.filter(({ x, y }) => document.elementFromPoint(x, y)?.matches("canvas"));
}

// The middle of each arrow, and just past its four edges, with its label. This runs in the page.
function findPointsOnArrows() {
  return [...document.querySelectorAll(".plate button")].flatMap(arrow => {
    const { x, y, width, height } = arrow.getBoundingClientRect();
    const fractions = [[0.5, 0.5], [-0.02, 0.5], [1.02, 0.5], [0.5, -0.03], [0.5, 1.03]];
    return fractions.map(([across, down]) =>
      ({ x: x + across * width, y: y + down * height, label: arrow.ariaLabel }));
  });
}

// Keeps what hears each tap, and where, in place of letting the game act. This runs in the page.
function listenForTaps() {
  window.heard = [];
  for (const type of ["pointerdown", "click"]) {
    addEventListener(type, event => {
      const label = event.target.closest("[aria-label]")?.ariaLabel;
      heard.push({ label, x: event.clientX, y: event.clientY });
      event.stopPropagation();
    }, { capture: true });
  }
}

// The page tests show that no plate is over a spot or a crate, so this covers all of those.
async function aWideTapGoesToWhatIsUnderItsMiddle(phone) {
  for (const [width, height] of [[640, 280], [844, 390], [320, 450], [390, 700]]) {
    await openWeekWithThreeDisplays(phone, width, height);
    await phone.run(listenForTaps);
    const points = await phone.run(findPointsNearControls);
    points.push(...await phone.run(findPointsOnArrows));
    assert.ok(points.length > 50);
    for (const { x, y, label = "The shop" } of points) {
      await phone.tap({ x, y }, fingertip);
      const heard = await phone.run(() => window.heard.splice(0));
      const where = `${width} by ${height}, at (${x}, ${y})`;
      assert.deepEqual(heard.map(event => event.label), [label, label], where);
      if (label === "The shop") assert.ok(Math.hypot(heard[0].x - x, heard[0].y - y) < 0.5, where);
    }
  }
}

const tests = [aWideTapPlugsAHole, aWideTapPutsAnOrangeBack, aWideTapGoesToWhatIsUnderItsMiddle];
for (const steps of tests) test(steps.name, () => withPhone(steps));
