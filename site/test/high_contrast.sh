#!/bin/sh
# Looks at the page in its own colors, and in the system's high-contrast themes, which replace its
# backgrounds. A test can't turn those on, so this gives stet a Chromium that starts in them.
set -e
cd "$(dirname "$0")/../.."
wrapper=$(mktemp)
trap 'rm "$wrapper"' EXIT
chmod +x "$wrapper"

for flags in "" "--force-high-contrast --force-dark-mode" "--force-high-contrast"; do
  printf '#!/bin/sh\nexec "%s" %s "$@"\n' "${CHROME:-${CHROME_PATH:-chromium}}" "$flags" >"$wrapper"
  CHROME=$wrapper stet test --browser --scripts site/src/views/contrast.tests
done
