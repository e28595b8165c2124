# The old planner needs only Python's standard library.
# files: legacy/nearest_next.py
