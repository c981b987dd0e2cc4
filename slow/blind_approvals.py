#!/usr/bin/env python3
"""Adds to a copy of the project each export below, which approves a plan that the coordinator may
not have seen, and fails unless stet refuses it for that reason. It can take some minutes."""
import shutil
import subprocess
import sys
import tempfile
from pathlib import Path

PROJECT = Path(__file__).resolve().parent.parent


def place_of(rule):
    """A report that has an example of a broken rule gives only its line, and not its name."""
    lines = (PROJECT / "src/rules.stet").read_text().splitlines()
    return f"src/rules.stet:{lines.index(f'  proved require {rule}') + 1}:"


# What each does, its parameters, its body, and what the refusal has to mention.
EXPORTS = [
    ("saves an Approval", "date: Date", """
  night = access.night_to_change(db, tx, date)
  db.note_change(edit tx, date, :approved)
  approval = state.Approval { coordinator_id: tx.user_id, at: tx.now }
  db.nights.put(date, Night { ..night, approval })
""", "private"),
    ("asks for an Approval", "date: Date", """
  night = access.night_to_change(db, tx, date)
  db.note_change(edit tx, date, :approved)
  db.nights.put(date, Night { ..night, approval: state.Approval.given_in(tx) })
""", "never uses"),
    ("makes up what was seen", "date: Date", """
  plan = nights.plan_of(db, access.editor(tx), date, tx.now) else fail access.no_such_night()
  approve(staff, edit db, edit tx, Seen.of(plan))
""", "never uses"),
    ("copies an earlier approval", "date: Date, like: Date", """
  night = access.night_to_change(db, tx, date)
  approval = db.nights.get(like)?.approval else return
  if approval.coordinator_id != tx.user_id { return }
  db.nights.put(date, Night { ..night, approval })
""", place_of("kept_fresh")),
    ("approves another night along with the one that was seen", "seen: Seen<Plan>, date: Date", """
  approve(staff, edit db, edit tx, seen)
  night = access.night_to_change(db, tx, date)
  approval = db.nights.get(seen.value.date)?.approval else return
  if approval.coordinator_id != tx.user_id or approval.at != tx.now { return }
  db.nights.put(date, Night { ..night, approval })
""", place_of("kept_single")),
]


def is_refused(parameters, body, reason):
    with tempfile.TemporaryDirectory() as folder:
        copy = Path(folder) / "project"
        shutil.copytree(PROJECT, copy, ignore=shutil.ignore_patterns(".git", "data", "out", "tmp"))
        with open(copy / "src/approvals.stet", "a") as source:
            supplied = f"{'staff' if 'staff' in body else '_'}: Staff, edit db: State, edit tx: Tx"
            source.write(f"\nexport mutation blindly({supplied}, {parameters}) {{{body}}}\n")
        run = subprocess.run(["stet", "prove"], cwd=copy, capture_output=True, text=True)
    print((run.stdout + run.stderr).splitlines()[-1])
    return run.returncode != 0 and reason in run.stdout + run.stderr


missed = [what for what, *export in EXPORTS if not is_refused(*export)]
if missed:
    sys.exit("Nothing caught an export that " + ", or that ".join(missed) + ".")
