// Lemmas for the claims about a Register.
part of register

proof fn one_more_record(name: Str, records: [Record], record: Record) {
  claim listings_of(name, records + [record])
    == listings_of(name, records)
      + if is_same_grave(record.name, name) and record.content is :listing(listing) {
        [listing]
      } else {
        []
      }

  claim burials_of(name, records + [record])
    == burials_of(name, records)
      + if is_same_grave(record.name, name) and record.content is :burial(burial) {
        [burial]
      } else {
        []
      }

  claim bad_cells_of(name, records + [record])
    == bad_cells_of(name, records)
      + if is_same_grave(record.name, name) and record.content is :unreadable(cells) {
        cells
      } else {
        []
      }
}

proof fn an_unnamed_grave_is_empty(name: Str, records: [Record]) {
  require key_of(name) is not none, every record in records { key_of(record.name) is not none }
  claim if every record in records { not is_same_grave(record.name, name) } {
    listings_of(name, records).size == 0
      and burials_of(name, records).size == 0
      and bad_cells_of(name, records).size == 0
  }
}

proof fn listed_means_in_graves_file(grave: Grave, records: [Record]) {
  require is_gathered_from(grave, records)
  claim is_listed(grave) == is_in_graves_file(grave.name, records)
}

pub proof fn a_record_reaches_its_grave(record: Record, records: [Record], grave: Grave) {
  require records.has(record), is_gathered_from(grave, records)
  require is_same_grave(record.name, grave.name)
  claim match record.content {
    :listing(listing) => grave.listings.has(listing)
    :burial(burial) => grave.burials.has(burial)
    :unreadable(cells) => grave.bad_cells.size >= cells.size
  }

  if records.find(record) is some(at) {
    prove records == records[..at] + [record] + records[at + 1..]
  }
}
