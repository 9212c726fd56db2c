// Calls the package from JavaScript. test/hosts.sh builds it first.
import assert from "node:assert/strict";
import { InvalidArgument, layOut, layOutRow } from "../../dist/js/index.js";

const field = {
  items: [20, 20, 20, 90].map((width) => ({ width, spaceAfter: 10 })),
  lineHeight: 16,
  ellipsisWidth: 10,
  link: { width: 40, spaceBefore: 10 },
};
const card = { width: 100, height: 20, fields: [field] };

const [layout] = layOut(card);
assert.deepEqual(
  layout.pieces.map((piece) => [piece.kind, piece.x]),
  [[{ tag: "item", value: 0 }, 0], ["ellipsis", 20], ["link", 40]],
);
assert.deepEqual(layout.hidden, { start: 1, end: 4 });
assert.deepEqual(layout.hiddenBefore, { start: 0, end: 0 });
assert.deepEqual(layOutRow([card, card]), [[layout], [layout]]);

assert.throws(() => layOut({ ...card, height: 15 }), {
  tag: "too_short",
  message: "a height of 16 is needed for one line of each field",
});

for (const bad of [{ lineHeight: 0 }, { ellipsisWidth: 1.5 }, { minLines: 0 }, { minLines: 3, maxLines: 2 }]) {
  assert.throws(() => layOut({ ...card, fields: [{ ...field, ...bad }] }), InvalidArgument);
}

const words = "one two three four five six seven eight nine ten".split(" ");
const items = words.map((word) => ({ width: word.length, spaceAfter: 1 }));
const withHit = (start, end) => ({
  width: 16,
  height: 1,
  fields: [{ items, lineHeight: 1, ellipsisWidth: 1, hit: { start, end } }],
});

const [excerpt] = layOut(withHit(7, 8));
assert.deepEqual(
  excerpt.pieces.map(({ kind, x }) => [kind === "ellipsis" ? "…" : words[kind.value], x]),
  [["…", 0], ["seven", 1], ["eight", 7], ["…", 12]],
);
assert.deepEqual(
  [excerpt.hiddenBefore, excerpt.shown, excerpt.hidden],
  [{ start: 0, end: 6 }, { start: 6, end: 8 }, { start: 8, end: 10 }],
);
assert.deepEqual(
  layOutRow([withHit(7, 8), withHit(0, 10)]).map(([{ shown }]) => shown),
  [{ start: 6, end: 8 }, { start: 0, end: 3 }],
);

for (const [start, end] of [[3, 3], [5, 4], [9, 11], [-1, 2]]) {
  assert.throws(() => layOut(withHit(start, end)), InvalidArgument);
}

const word = { items: [{ width: 4 }], lineHeight: 1, ellipsisWidth: 1 };
const product = { width: 16, height: 10, gap: 1, fields: [word, word] };
const pinned = { ...product, pinsLastField: true };
const places = (layouts) => layouts.map(({ top, pieces }) => [top, pieces[0].y]);

assert.deepEqual(places(layOut(product)), [[0, 0], [2, 2]]);
assert.deepEqual(places(layOut(pinned)), [[0, 0], [9, 9]]);
assert.deepEqual(layOutRow([pinned, pinned]), [layOut(pinned), layOut(pinned)]);
assert.throws(() => layOutRow([pinned, product]), {
  tag: "mismatched",
  message: "card 1 differs from card 0 in height, gap, pinning, field count or priorities",
});
