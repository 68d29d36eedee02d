// What staff record about a sail.
import json { Json }
import sql { Row }
import ./shape { Edges }

pub type Name = Text where 1 <= it.char_count() <= 100
pub type Price = Int where 0 <= it <= 100_000_000

// In grams per square metre.
pub type ClothWeight = Int where 1 <= it <= 2000

pub data Sail is Json, Row { name: Name, price_cents: Price, cloth_gsm: ClothWeight, edges: Edges }
