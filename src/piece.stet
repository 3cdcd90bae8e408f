// A pattern piece, as straight lines at full size.
import ./geometry { Segment }

pub data Piece { name: Text, outline: List<Segment> }
