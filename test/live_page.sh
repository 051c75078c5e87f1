#!/bin/sh
# Runs the history page's script against the built server. NODEJS can name Node.js, 20 or later.
NODEJS=${NODEJS:-nodejs}
if ! command -v "$NODEJS" >/dev/null; then
  echo "it needs Node.js, and there's no $NODEJS" >"$SKIP_FILE"
  exit 0
fi

exec "$NODEJS" "$(dirname "$0")/live_page.mjs"
