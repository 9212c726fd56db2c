// Calls the package from JavaScript. test/hosts.sh builds it first.
import assert from "node:assert/strict";
import { InvalidArgument, layOut, layOutRow } from "../../dist/js/index.js";

const field = {
  items: [20, 20, 20, 90].map((width) => ({ width, spaceAfter: 10 })),
  lineHeight: 16,
  ellipsisWidth: 10,
  link: { width: 40, spaceBefore: 10 },
};
const card = { width: 100, height: 20, fields: [field] };

const [layout] = layOut(card);
assert.deepEqual(
  layout.pieces.map((piece) => [piece.kind, piece.x]),
  [[{ tag: "item", value: 0 }, 0], ["ellipsis", 20], ["link", 40]],
);
assert.deepEqual(layout.hidden, { start: 1, end: 4 });
assert.deepEqual(layOutRow([card, card]), [[layout], [layout]]);

assert.throws(() => layOut({ ...card, height: 15 }), {
  tag: "too_short",
  message: "a height of 16 is needed for one line of each field",
});

for (const bad of [{ lineHeight: 0 }, { ellipsisWidth: 1.5 }, { minLines: 0 }, { minLines: 3, maxLines: 2 }]) {
  assert.throws(() => layOut({ ...card, fields: [{ ...field, ...bad }] }), InvalidArgument);
}
