// The faults that an inspector sends, at an inspection or a recheck.
import json { Json }
import ./batch { Tag }
import ./inspection { Fault, Faults, max_faults, Remark, Severity }

pub const max_findings_bytes = 256 << 10

pub data FoundFault { garment: Tag, severity: Severity, note: Remark = "" }
type FoundFaults = List<FoundFault> where it.size <= max_faults
pub data Findings { faults: FoundFaults }
pub Findings is Json

pub fn Findings.to_faults(self) -> Faults {
  @faults.map(found => Fault { garment: found.garment, severity: found.severity, note: found.note })
}
