#!/bin/bash
# Fills the server with all 1,500,000 reports that it has room for, and checks its diagnosis.
# Run it in an empty folder, with the built program's path in PROGRAM and a free port in PORT.
set -e
exec "$(dirname "$0")/../test/load.py" 75
