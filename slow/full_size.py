#!/usr/bin/env python3
"""Backs up 20,000 photos beside a busy database, twice. It needs 15 GB in the working folder.

Run it with the built program's path in PROGRAM.
"""
import os
import sqlite3
import subprocess
import sys

sys.path.insert(0, os.path.join(os.path.dirname(os.path.abspath(__file__)), "..", "test"))
from harness import application, case, expect_end, start_backup


@case
def only_the_database_is_copied_in_the_pause():
    for folder in range(100):
        os.makedirs(f"data/hulls/{folder}")
        for photo in range(200):
            with open(f"data/hulls/{folder}/{photo}.jpg", "wb") as file:
                file.write(os.urandom(250_000))
    app = application("""
        import random
        db = sqlite3.connect("data/jobs.db")
        db.executescript("pragma journal_mode=wal; create table hours(n)")
        ready()
        while True:
            with db:
                db.execute("insert into hours values (8)")
            time.sleep(random.uniform(2, 5))
    """)
    options = "--learn 8s --quiet-for 250ms --wait 10m --allow-open jobs.db*"
    for _ in range(2):
        print(expect_end(start_backup(app, options), 0, "copied 3 files"), end="")

    subprocess.run(["diff", "-r", "data/hulls", "backup/current/hulls"], check=True)
    copy = sqlite3.connect("backup/current/jobs.db")
    assert copy.execute("pragma integrity_check").fetchone() == ("ok",)
