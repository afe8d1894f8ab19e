# Shared line to a controller
A binary relay that lets many tools share a slow machine controller. SPEC.md describes it.
