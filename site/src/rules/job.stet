// Everything that's entered for one address.
import json { Json }
import ./limits { Limits }
import ./parts { Piece }
import ./stock { Stock }
import ./survey { Survey }

// This reaches as far beyond the ground's levels as any dig or fill may.
pub type PadLevel = Int where -5600 <= it <= 5600, "Enter from -5600 to 5600 mm."

// There's only a pad where groundworks are allowed.
pub type Groundworks = off | allowed | pad(PadLevel)

pub data Job {
  address: Text = "",
  survey: Survey,
  limits: Limits,
  stock: Stock,
  pieces: List<Piece> = [],
  groundworks: Groundworks = :off,
}

pub Job is Json

pub fn Job.pad(self) -> PadLevel? {
  if @groundworks is :pad(level) { level } else { none }
}

// Taking the pad away leaves the switch as it is.
pub fn Job.with_pad(self, pad: PadLevel?) -> Job {
  claim result.pad() == pad and identical(result, Job { ..self, groundworks: result.groundworks })
  claim (result.groundworks == :off) == (@groundworks == :off and pad is none)

  if pad is some(level) { return Job { ..self, groundworks: :pad(level) } }
  Job { ..self, groundworks: if @groundworks == :off { :off } else { :allowed } }
}
