// The harm that must never happen, stated from a family's side, with a part for each subject.
//
// The claims on tenure, rest and depth spell out their own terms, and don't use `can_take`,
// `fits_at` or `is_sound`, so that a slip in a rule's definition can't hide here too. Those on lost
// rows do share the program's terms for a file's rows, and for which names are the same or alike.
import time { Date }
import ./cemetery { Burial, Grave, Kind, Record, Rules }
import ./depths { Place, has_no_coffin_over, liftable_means_uncovered }
import ./names { are_alike, is_same_grave }
import ./periods { has_lain }
import ./records { are_records_of, has_burials_or_counts, holds_both_files }
import ./register { Register, a_record_reaches_its_grave, is_gathered_from, is_in_graves_file }
import ./review { Verdict, judge }
import ./sheet { Table, TableRow, cell_under, is_filled, is_table_of }

part promises/dates, promises/depth, promises/bad_records

spec fn offers(verdict: Verdict, kind: Kind) -> Bool {
  verdict is :assessed(assessment)
    and (if kind is :coffin { assessment.coffin } else { assessment.ashes }) is :yes(_)
}
