// The function `are_exposures`, which each table's checks call.
import server/db

// One row that the program can't read would fail every list that has it, and a misspelled exposure
// would match nothing that a study forbids. A new Exposure needs a step that replaces this
// function. That has to block a rollback, as this one does, since an older build can't read a row
// that has the new one.
pub const add_residue = db.step(
  "add_residue",
  """
    create or replace function are_exposures(names text[]) returns boolean language sql immutable as $$
      select coalesce(array_ndims(names), 1) = 1
        and names <@ array['air', 'coating', 'resin', 'water', 'heat', 'radiation', 'split', 'residue']
    $$
    """,
).block_rollback()
