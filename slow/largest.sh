#!/bin/sh
# The largest picture that's allowed, which takes about two minutes and 1.6 GB. Run it in an empty
# folder, with the built program's path in PROGRAM.
set -e
"$(dirname "$0")/../test/pictures.py" 20000
