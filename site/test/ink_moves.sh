#!/bin/sh
# Looks at screenshots after moves. The tests start a program, so plain `stet test` skips them.
cd "$(dirname "$0")/../.." && exec stet test --browser --scripts site/src/views/ink_moves.tests
