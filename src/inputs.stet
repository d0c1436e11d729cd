// Reads the two files, by slabs if that works, and otherwise whole.
import io
import ./catalog { Catalog }
import ./offers
import ./sale { Sale }
import ./slabs

pub fn read_products(path: Path, slab_size: Size = slabs.usual_size) -> Catalog {
  if slabs.map(path, slab_size, text => catalog.read_slab(text)) is some(batches)
      and catalog.agree_on_kinds(batches) {
    if (catalog.join(batches) catch _ { none }) is some(found) { return found }
  }

  catalog.read(io.read_text(path))
}

pub fn read_offers(path: Path, products: Catalog, slab_size: Size = slabs.usual_size) -> Sale {
  if slabs.map(path, slab_size, text => offers.read_slab(text, products)) is some(batches) {
    if offers.join(batches) is some(found) { return found }
  }

  offers.read(io.read_text(path), products)
}
