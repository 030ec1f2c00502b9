# keywatch

A Stet package that scans an append-only log of `key=value` lines, and alerts when a watched key takes a value that your registry rejects, or one that it held before.
