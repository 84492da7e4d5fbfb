// What a filing's two tables of rows have in common: its shares, and whose each enrollment was.
import sql { Row }

// The filing that a row belongs to.
pub data FilingId is Row { year: Int, number: Int }

// This many rows take a small part of the CPU time that a request gets between waits.
pub const rows_at_once = 2_000
