#!/bin/sh
# Runs the tests that look at screenshots. They start a program, so plain `stet test` leaves them out.
cd "$(dirname "$0")/../.." && exec stet test --browser --scripts site/src/views/ink.tests
