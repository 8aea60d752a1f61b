#!/usr/bin/env python3
"""Accepts all of large_year.py's returns in one call, and expects the same comparison."""
import os
from large_year import BRANCHES, call, check, fill, running

with running(os.environ["PROGRAM"]) as admin:
    fill(admin, accepts_each=False)
    seen = [sheet["version"] for sheet in call(admin, "review/waiting")]
    assert call(admin, "review/accept_all", seen=seen) == BRANCHES * 23
    assert call(admin, "review/waiting") == []
    check(admin)
