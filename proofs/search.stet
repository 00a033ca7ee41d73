// Why the runs account for every point that a search has passed.

part of search

spec fn Search.has_covered_runs(self, covers: [Region]) -> Bool {
  every axis in 0..axis_count { lies_in(@runs[axis].joined, covers) }
}

spec fn Search.is_valid(self, covers: [Region]) -> Bool {
  @region.has(@point) and @has_covered_runs(covers) and every axis in 0..axis_count {
    @point[axis] == @region.start[axis] or @is_led_up_to_by(@runs[axis].joined, axis)
  }
}

// The cover has the point's coordinates before this axis, and spans the region on the rest.
spec fn Search.is_spanned_from(self, axis: Int, cover: Region) -> Bool {
  every each in 0..axis_count {
    if each < axis {
      cover.start[each] <= @point[each] < cover.end[each]
    } else {
      cover.spans(@region, each)
    }
  }
}

// The run has every point of the region that first falls short of the search's on this axis.
spec fn Search.is_led_up_to_by(self, run: Region, axis: AxisNumber) -> Bool {
  run.start[axis] <= @region.start[axis]
    and run.end[axis] == @point[axis]
    and every each in 0..axis_count {
      (each >= axis or run.start[each] <= @point[each] < run.end[each])
        and (each <= axis or run.spans(@region, each))
    }
}
