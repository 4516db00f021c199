#!/bin/sh
# Runs test/kills.py with the minutes before each kill passing in real time, since how long Chromium
# holds a write back goes by the real clock. Run it from the project's top.
set -e
stet build
SITE=site/tmp/site REAL_TIME=1 test/kills.py
