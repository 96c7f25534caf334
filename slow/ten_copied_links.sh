#!/bin/sh
# Checks the copied link after each of ten sweeps of a slider, which takes over a minute.
# Run it from the project's top.
set -e
stet build
SITE=site/tmp/site test/copied_link.py 10
