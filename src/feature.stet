// A feature as a plain value.
import json { Json }
import sql { Row }
import ./assignments { Peaks }
import ./chemistry { Ppm }

pub type Status = pending | approved | rejected
pub Status is Json, Row

// The feature's own row.
pub data Header {
  batch_id: Int = 0,
  name: Text = "",
  tolerance_ppm: Ppm = 0,
  status: Status = :pending,
  revision: Int = 1,
}

pub Header is Row

pub data Feature { header: Header = Header {}, peaks: Peaks = Map() }
