// Everything that's entered for one address.
import json { Json }
import ./limits { Limits }
import ./parts { Piece }
import ./stock { Stock }
import ./survey { Survey }

pub data Job {
  address: Text = "",
  survey: Survey,
  limits: Limits,
  stock: Stock,
  pieces: List<Piece> = [],
}

pub Job is Json
