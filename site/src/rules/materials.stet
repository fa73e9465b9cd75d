// What the potter has to work with.
import json { Json }

// Slip is chalky until it's fired, and the glaze then deepens it.
pub table Slip | label: Str | raw: Literal | fired: Literal {
  cream        | "Cream"    | "#eee3cb"    | "#f8f0dc"
  ochre        | "Ochre"    | "#d9ad5c"    | "#e6a52c"
  rust         | "Rust"     | "#b56a4c"    | "#a8421e"
  sage         | "Sage"     | "#8aa58a"    | "#4c9470"
  sky          | "Sky"      | "#a5bfd0"    | "#84b8de"
  cobalt       | "Cobalt"   | "#4c6288"    | "#16337c"
  iron         | "Iron"     | "#463b38"    | "#24150f"
}

pub Slip is Json

// `width` is that of the line, in plate radii.
pub table Nozzle | label: Str | width: F64 {
  fine           | "Fine"     | 0.014
  medium         | "Medium"   | 0.026
  broad          | "Broad"    | 0.05
}

pub Nozzle is Json

// A glaze is tinted glass. These are the shares of red, green and blue light that it lets through.
pub table Glaze | label: Str | red: F64 | green: F64 | blue: F64 | swatch: Literal {
  clear         | "Clear"    | 0.98     | 0.98       | 0.96      | "#e4e7e6"
  honey         | "Honey"    | 0.99     | 0.80       | 0.42      | "#e2a63c"
  celadon       | "Celadon"  | 0.68     | 0.93       | 0.82      | "#86c3a6"
}

pub Glaze is Json
