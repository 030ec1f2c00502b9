// This file is only here for its proofs, and the package's users can't import it.

import io
import ./keywatch { BatchSize, Checkpoint, Report, Watchlist }

pub data NoAnswer {}

// Claims are proved for the registries that this package passes. This one stands for them all,
// since its table may say anything of any value, or make it fail.
pub fn scan_with_any_registry(
  log: io.File,
  from: Checkpoint,
  watched: Watchlist,
  answers: Map<(Text, Text), Bool>,
  batch_size: BatchSize?,
) -> Report {
  keywatch.scan(
    log,
    from,
    watched,
    (key, value) => answers.get((key, value)) else fail NoAnswer {},
    batch_size,
  )
}
