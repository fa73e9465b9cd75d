// A plate that has been glazed and fired.
import json { Json }
import ./materials { Glaze }
import ./plate { Plate }

// Pieces are numbered in the order that they were fired. Only the studio's samples have names.
pub data Piece is Json { number: Size, name: Text? = none, glaze: Glaze, plate: Plate }

pub fn Piece.title(self) -> Text { @name else "Plate {@number}" }

pub fn Piece.describe(self) -> Text { "{@plate.describe()}, under {@glaze.name} glaze" }
