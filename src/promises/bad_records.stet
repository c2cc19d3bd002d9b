// Promises that no offer relies on a record that can't be right, or on a row that was lost.
part of promises

// A date that can't be right may hide a recent burial, so no offer depends on one.
pub proof fn no_offer_relies_on_an_impossible_date(grave: Grave, rules: Rules, date: Date) {
  claim if any kind: Kind { offers(judge(grave, rules, date), kind) } {
    every burial in grave.burials {
      burial.date <= date and if rules.opened_on is some(opened) { opened <= burial.date }
    }
  }
}

// Depths that can't be centimetres may hide a full grave, so nothing is offered or promised on
// them.
pub proof fn no_offer_relies_on_an_impossible_depth(grave: Grave, rules: Rules, date: Date) {
  claim if judge(grave, rules, date) is :assessed(_) {
    (every listing in grave.listings { listing.dug_depth <= 500 })
      and every burial in grave.burials { burial.depth <= 500 }
  }
}

// Whether a row of the burials file is ashes, or else has lain for the whole rest.
spec fn needs_no_more_rest(row: TableRow, header: TableRow, rules: Rules, date: Date) -> Bool {
  cell_under("kind", header.cells, row.cells) is some(kind)
    and cell_under("date", header.cells, row.cells) is some(day)
    and Date.parse(day) is some(buried)
    and (kind.equals_no_case_ascii("ashes") or has_rested_in_days(buried, rules, date))
}

spec fn names_grave(row: TableRow, header: TableRow, grave: Grave) -> Bool {
  is_filled(row.cells)
    and cell_under("grave", header.cells, row.cells) is some(name)
    and is_same_grave(name, grave.name)
}

// A lost row would be the quietest way to a wrong approval, so this starts from the file's text.
// It holds for the full report, and for one on chosen graves.
pub proof fn no_coffin_in_the_file_is_overlooked(
  register: Register,
  graves: Str,
  burials: Str,
  asked: [Text],
  rules: Rules,
  date: Date,
  grave: Grave,
) {
  require holds_both_files(register, graves, burials)
  require register.graves().has(grave) or register.select(asked).has(grave)
  require offers(judge(grave, rules, date), :coffin)
  claim any table: Table {
    is_table_of(burials, table) and every row in table.rows {
      if names_grave(row, table.header, grave) {
        needs_no_more_rest(row, table.header, rules, date)
      }
    }
  }

  no_coffin_is_disturbed_early(grave, rules, date)
  prove is_gathered_from(grave, register.records)
  prove every table: Table {
    every split in 0..=register.records.size {
      if are_records_of(register.records[split..], :burials, table.header.cells, table.rows) {
        every row in table.rows {
          if names_grave(row, table.header, grave) {
            needs_no_more_rest(row, table.header, rules, date)
          }
        }
      }
    }
  } by {
    prove every row in table.rows {
      if names_grave(row, table.header, grave) {
        needs_no_more_rest(row, table.header, rules, date)
      }
    } by {
      filled = table.rows.filter(other => is_filled(other.cells))
      prove filled.has(row)
      if filled.find(row) is some(at) {
        record = register.records[split..][at]
        prove register.records.has(record)
        a_record_reaches_its_grave(record, register.records, grave)
        prove record.content is :burial(burial) and grave.burials.has(burial)
      }
    }
  }
}

// If an export lost every burial, only a grave that's stated to be empty is offered. main claims
// that it makes no report without the first of these conditions.
pub proof fn no_offer_relies_on_an_empty_file(
  register: Register,
  asked: [Text],
  rules: Rules,
  date: Date,
  grave: Grave,
) {
  require has_burials_or_counts(register.records)
  require every record in register.records { record.is_from_graves_file() }
  require register.graves().has(grave) or register.select(asked).has(grave)

  claim if any kind: Kind { offers(judge(grave, rules, date), kind) } {
    grave.listings is [listing] and listing.burial_count == 0
  }

  prove is_gathered_from(grave, register.records)
}

// Any row under a name like an offered grave's is accounted for, as its own or another listed
// grave's. That holds whether or not the row can be read, and for a report on chosen graves.
pub proof fn no_stray_burial_may_be_in_an_offered_grave(
  register: Register,
  asked: [Text],
  rules: Rules,
  date: Date,
  grave: Grave,
  record: Record,
) {
  require register.graves().has(grave) or register.select(asked).has(grave)
  require register.records.has(record), are_alike(record.name, grave.name)

  claim if any kind: Kind { offers(judge(grave, rules, date), kind) } {
    is_in_graves_file(record.name, register.records)
  }

  prove is_gathered_from(grave, register.records)
  prove if grave.listings.size > 0 { is_in_graves_file(grave.name, register.records) }
}
