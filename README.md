# Client Timesheet Closing

A TCP server where project leads submit and close weeks of work. SPEC.md has the brief.
