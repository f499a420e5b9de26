#!/bin/sh
# test/windows.mjs in 120 more windows, which takes a few minutes. Run it from the project's top.
set -e
stet build
SITE=site/tmp/site test/windows.mjs 120
