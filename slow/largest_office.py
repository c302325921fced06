#!/usr/bin/env python3
"""Has the built server close six months of an office with 5,000 claims a month for each chaplain.

The argument is the number of chaplains. Ten take under a minute, and each ten more as long again:

    PROGRAM=tmp/main PORT=8099 DATA=$(mktemp -d) kit/bin/with-database slow/largest_office.py 10
"""
import sys
from pathlib import Path

sys.path.insert(0, str(Path(__file__).resolve().parent.parent / "test"))
from harness import with_server
from large_office import close_months

with_server(lambda: close_months(int(sys.argv[1]), 6))
