#!/usr/bin/env python3
"""Gives ten chaplains 5,000 supported claims a month, and has the built server close the first three.

slow/largest_office.py goes on to June, for an office of any size.
"""
from harness import with_server
from large_office import close_months

with_server(lambda: close_months(10, 3))
