# Duct design approval service

An HTTP service for reviewing ventilation duct designs. SPEC.md describes it.
