// Reads the two files, by slabs if that works, and otherwise whole.
import io
import ./catalog { Catalog }
import ./offers
import ./sale { Sale }
import ./sheet { Mistake }
import ./slabs

pub fn read_whole(path: Path) -> Text {
  bytes = io.read(path)
  if bytes.find_invalid_utf8() is some(at) {
    fail Mistake {
      line: 1 + bytes[..at].count(byte => byte == '\n'),
      message: "it isn't UTF-8 text",
    }
  }

  bytes.into_text() else panic("no byte is invalid")
}

pub fn read_products(path: Path, slab_size: Size = slabs.usual_size) -> Catalog {
  if slabs.map(path, slab_size, text => catalog.read_slab(text)) is some(batches) {
    if catalog.join(batches) is some(found) { return found }
  }

  catalog.read(read_whole(path))
}

pub fn read_offers(path: Path, products: Catalog, slab_size: Size = slabs.usual_size) -> Sale {
  if slabs.map(path, slab_size, text => offers.read_slab(text, products)) is some(batches) {
    if offers.join(batches) is some(found) { return found }
  }

  offers.read(read_whole(path), products)
}
