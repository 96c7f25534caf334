#!/bin/sh
# The owner's case in full, which takes over a minute. Run it from the project's top.
set -e
stet build
SITE=site/tmp/site test/copied_link.py 10
