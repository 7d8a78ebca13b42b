# Renewal Coverage Comparison

Compares an expiring policy's XML with renewal quotes. SPEC.md describes it.
