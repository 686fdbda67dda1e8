# Procedures Across Short Passes

An HTTP service that guides satellite operators through procedures. SPEC.md has the brief.
