// Everything that's entered for one address.
import json { Json }
import ./limits { Limits }
import ./parts { Piece }
import ./stock { Stock }
import ./survey { Survey }

// This reaches as far beyond the ground's levels as any dig or fill may.
pub type PadLevel = Int where -5600 <= it <= 5600, "Enter from -5600 to 5600 mm."

// There's only a pad where groundworks are allowed.
pub type Groundworks = off | allowed | pad(PadLevel)

pub data Job {
  address: Text = "",
  survey: Survey,
  limits: Limits,
  stock: Stock,
  pieces: List<Piece> = [],
  groundworks: Groundworks = :off,
}

pub Job is Json
