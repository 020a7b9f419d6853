// The formats that a dithered picture is saved in.
import ./preview { Preview }

// Each is named for a file's ending.
pub type Format = bin

pub fn Format.of_file(name: Str) -> Format? {
  Format.from_name((try name.cut_last('.').1).lower_ascii())
}

pub fn Format.encode(self, preview: Preview) -> List<u8> {
  match self {
    :bin => preview.samples.cells.map(sample => sample.byte)
  }
}
