#!/usr/bin/env python3
"""Runs the built server on ten years of a herd that's weighed often, and times each report. COWS
sets the herd's size, DAYS_APART how often it's weighed, and SECONDS_ALLOWED how long a report
may take."""
import os
import subprocess
import time
from concurrent.futures import ThreadPoolExecutor

from server import get, running_server, timed_get

COWS = int(os.environ.get("COWS", 100))
DAYS_APART = int(os.environ.get("DAYS_APART", 1))
SECONDS_ALLOWED = int(os.environ.get("SECONDS_ALLOWED", 15))
REPORTS = ["/rankings", "/cows/1/herdmates", "/drops", "/daughters/sires", "/daughters/dams",
           "/breeding-list"]
AS_OF = "2025-10-01"


def store():
    """Each cow has ten yearly lactations of 311 days, and is sampled every 30."""
    subprocess.run(["psql", "-qX", "-v", "ON_ERROR_STOP=1", os.environ["DATABASE_URL"]], check=True,
                   text=True, input=f"""
        insert into cow (id, tag, born_on, sire, dam_id)
          select id, 'C' || id, date '2008-01-01' + id, 'Bull ' || id % 12, nullif(id / 2, 0)
          from generate_series(1, {COWS}) id;
        insert into lactation
          select 10 * id + year, id, calved, calved + 310
          from cow, generate_series(0, 9) year,
            lateral (select make_date(2016 + year, 1, 1) + id::int % 30) dates (calved);
        insert into weighing
          select id, calved_on + days, milking, 12 + cow_id % 9 - days / 50.0
          from lactation, generate_series(0, 310, {DAYS_APART}) days,
            unnest(array['morning', 'evening']) milking;
        insert into fat_result
          select id, calved_on + days, 3.5 + id % 10 / 10.0
          from lactation, generate_series(0, 310, 30) days;
        """)


def check_reports():
    rankings, group, drops, sires, dams, breeding = [
        timed_get(f"{path}?as_of={AS_OF}", SECONDS_ALLOWED) for path in REPORTS]
    assert len(rankings["ranked"]) == len(breeding["ranked"]) == COWS
    assert all(len(row["lactations"]) == 10 for row in breeding["ranked"])
    assert len(group["herdmates"]) == COWS - 1
    assert drops["flagged"] == drops["unchecked"] == []
    assert len(sires["parents"]) == 12 and len(dams["parents"]) == COWS // 2


def check_all_at_once():
    """A busy server may be slower, but it still gives every answer."""
    paths = [f"{path}?as_of={AS_OF}" for path in REPORTS]
    paths += [f"{path}&by=fat" for path in paths if not path.startswith("/drops")]
    began = time.monotonic()
    with ThreadPoolExecutor(len(paths)) as callers:
        replies = callers.map(lambda path: get(path, timeout=600), paths)
        assert all(reply["as_of"] == AS_OF for reply in replies)
    print(f"{len(paths)} reports at once: {time.monotonic() - began:.2f} s")


def main():
    with running_server():
        store()
        check_reports()
        check_all_at_once()


main()
