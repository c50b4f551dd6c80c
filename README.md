# holds

A daemon that lets scripts wait on combinations of expiring readiness reports. SPEC.md describes it.
