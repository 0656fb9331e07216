# terrain

Keeps nested windows of ground heights around a moving vehicle. SPEC.md describes it.
