part of rows

proof fn stretch_has_its_changes(job: Writer, stretch: Stretch, k: Size, row: Stored) {
  require stretch.is_in(job.servers), stretch.service < job.shifts.size
  require k < stretch.run.count,
    stretch.at + k <= 1 << 56,
    job.servers.server_in(stretch.run, k) == row

  spec position = Position { service: stretch.service, at: stretch.at + k }
  claim job.is_row_for(
    position,
    row,
    job.shifts[stretch.service].exact_change(position.at, row.role, row.reading, job.chosen),
  )
}
