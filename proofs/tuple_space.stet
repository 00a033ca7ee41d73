// How a tuple space's parts fit together, and why that lets a search skip tables.
//
// An entry's home is the number of its table.

part of tuple_space

// Two entries tie in strength exactly when they tie in priority.
spec fn stand_for(strengths: [Strength], entries: [Entry]) -> Bool {
  opaque

  strengths.size == entries.size and every j in 0..entries.size {
    every i in 0..j {
      entries[i].priority >= entries[j].priority
        and (strengths[i] == strengths[j]) == (entries[i].priority == entries[j].priority)
    }
  }
}

spec fn is_promised(entry: Entry, home: TableNumber, strength: Strength, filter: Filter) -> Bool {
  every key: u64 {
    every day: Day {
      if entry.matches(key, day) { filter.promise(home, key, day) >= enough_for(strength) }
    }
  }
}

spec fn are_promised(
  entries: [Entry],
  homes: [TableNumber],
  strengths: [Strength],
  filter: Filter,
) -> Bool {
  opaque

  homes.size == entries.size
    and strengths.size == entries.size
    and every rank, entry in entries { is_promised(entry, homes[rank], strengths[rank], filter) }
}

spec fn are_strays(strays: [Stray], entries: [Entry]) -> Bool {
  every j, stray in strays {
    stray.rank < entries.size
      and stray.entry == entries[stray.rank]
      and every i in 0..j { strays[i].rank < stray.rank }
  }
}

spec fn is_stray(strays: [Stray], rank: Rank) -> Bool {
  any i in 0..strays.size { strays[i].rank == rank }
}

// Each entry so far is at its own spot on its own days, unless it's a stray, and is nowhere else.
spec fn are_at_their_spots(
  entries: [Entry],
  homes: [TableNumber],
  tables: Tables,
  slots: Slots,
  strays: [Stray],
) -> Bool {
  slots.count <= entries.size and homes.size == entries.size and every spot: Spot {
    every rank: Rank {
      every day: Day {
        slots.has(spot, rank, day)
          == (rank < slots.count
            and not is_stray(strays, rank)
            and spot == tables.spot(homes[rank], entries[rank].pattern.key)
            and entries[rank].period.has(day))
      }
    }
  }
}

// A probe of a table finds exactly the matches whose home it is, apart from strays.
spec fn are_stored(
  entries: [Entry],
  homes: [TableNumber],
  tables: Tables,
  slots: Slots,
  strays: [Stray],
) -> Bool {
  opaque

  homes.size == entries.size and every table: TableNumber {
    every key: u64 {
      every day: Day {
        every rank: Rank {
          slots.has(tables.spot(table, key), rank, day)
            == (rank < entries.size
              and not is_stray(strays, rank)
              and homes[rank] == table
              and entries[rank].matches(key, day))
        }
      }
    }
  }
}

proof fn probes_reach_the_spots(
  entries: [Entry],
  homes: [TableNumber],
  tables: Tables,
  slots: Slots,
  strays: [Stray],
) {
  require are_at_their_spots(entries, homes, tables, slots, strays), slots.count == entries.size
  require every rank, entry in entries { tables.is_for(homes[rank], entry.pattern.mask) }
  claim are_stored(entries, homes, tables, slots, strays)

  // No two tables share a slot, so a probe can't land on another table's entry.
  prove every table: TableNumber {
    every key: u64 {
      every rank, entry in entries {
        (tables.spot(table, key) == tables.spot(homes[rank], entry.pattern.key))
          == (table == homes[rank] and entry.pattern.accepts(key))
      }
    }
  } by {
    // This is what Tables proves of one pattern, applied to each entry.
    probes_find_their_matches(tables, homes[rank], entry.pattern, table, key)
  }
}

spec fn TupleSpace.is_in_a_slot(self, rank: Rank, key: u64, day: Day) -> Bool {
  @is_match(rank, key, day) and not is_stray(@strays, rank)
}

// The lead names only matches.
spec fn TupleSpace.backs(self, lead: Lead, key: u64, day: Day) -> Bool {
  lead.is_valid(@slots.strengths) and every rank: Rank {
    if lead.names(rank) { @is_match(rank, key, day) }
  }
}

// Probing this table wouldn't change the lead.
spec fn TupleSpace.is_done(self, table: TableNumber, key: u64, day: Day, lead: Lead) -> Bool {
  opaque

  every rank: Rank {
    if @is_in_a_slot(rank, key, day) and @homes[rank] == table {
      lead.covers(@slots.strengths, rank)
    }
  }
}

proof fn weak_tables_can_be_skipped(space: TupleSpace, key: u64, day: Day, lead: Lead) {
  require lead.is_valid(space.slots.strengths)
  claim every table: TableNumber {
    if space.filter.promise(table, key, day) < enough_for(lead.strength()) {
      space.is_done(table, key, day, lead)
    }
  }
}

proof fn only_the_scan_has_the_matches(space: TupleSpace, key: u64, day: Day, ranks: [Rank]) {
  require is_ascending(ranks),
    every rank: Rank { ranks.has(rank) == space.is_match(rank, key, day) }
  claim ranks == space.scan(key, day)
}
