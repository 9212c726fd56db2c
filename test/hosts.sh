#!/bin/sh
# Builds the package for JavaScript, and calls it from Node.
set -e

stet build --lib js textcards.stet -o dist/js
node hosts/js/cards.mjs
