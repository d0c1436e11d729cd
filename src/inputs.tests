import random
import system { FakeDisk }
import ./plain_files
import ./products { Product }
import ./sale { Offer, Promotion }
import ./samples { damaged }
import ./sheet { Mistake }

with Fs, Disk, FileInfo, FileControl = FakeDisk.new()

test "the slabs of a file with no quotes have each of its lines once" (
  sizes: List<u8>,
  slab_size: u8,
  ends_line: Bool,
) {
  lines = sizes.map(size => "{size}".repeat(size % 5))
  rows = lines.join("\n") + (if ends_line { "\n" } else { "" })
  header = "the header is longer than a slab\n"
  Fs.files["file"] = copy (header + rows).bytes
  slabbed = slabs.map("file", 1 + slab_size % 30, text => copy text)
  expect (slabbed is none) == rows.is_empty()  // A header alone is left to be read whole.
  found = slabbed else []
  expect found.all(text => text.starts_with(header))
  expect found.map(text => text.trim_prefix(header)).join("") == rows
}

test "a line that's longer than a slab's margin is still read" {
  name = "p".repeat(each(4000, 4090, 9000))
  text = "product,price,floor,ram+\na,1,0,1\n{name},1,0,2\nb,1,0,3\n"
  Fs.files["products"] = copy text.bytes
  expect read_products("products", 16).stock.product(1).name == name
}

// All that's read from the two files.
type Contents = sale(List<Product>, List<Offer>, List<Promotion>) | refused(Mistake)

fn contents_of(products: Catalog, sale: Sale) -> Contents {
  :sale(products.order.map(p => products.stock.product(p)), sale.offers.flatten(), sale.promotions)
}

test "reading by slabs gives what reading whole does, and the same mistake" (seed: u64) {
  var rng = random.new(seed)
  var files = samples.any_files(edit rng, 1 + rng.below(30))
  edit text = if rng.below(2) == 0 { files.products } else { files.offers }
  for _ in 0..rng.below(3) {
    text = damaged(text, u16(rng.below(text.size)), rng.choice("\",\n\r 1p".bytes))
  }

  Fs.files["products"] = copy files.products.bytes
  Fs.files["offers"] = copy files.offers.bytes
  slab_size = 1 + rng.below(300)

  by_slabs = {
    products = read_products("products", slab_size)
    contents_of(products, read_offers("offers", products, slab_size))
  } catch Mistake(mistake) {
    Contents.refused(mistake)
  }

  whole = {
    products = catalog.read(files.products)
    contents_of(products, offers.read(files.offers, products))
  } catch mistake {
    Contents.refused(mistake)
  }

  expect by_slabs == whole
}

test "mixed kinds take their turn among other mistakes, by slabs or in parts" (seed: u64) {
  var rng = random.new(seed), text = "product,price,floor,ram+,kg-"
  var has_numbers = [rng.below(2) == 0, rng.below(2) == 0]
  for p in 0..1 + rng.below(20) {
    text.add("\np{if rng.below(30) == 0 { 0 } else { p }},1,0")
    for edit is_number in has_numbers {
      // A kind lasts for a run of rows, so that often no one part has both.
      if rng.below(15) == 0 { is_number = not is_number }
      cells = if is_number { ["0", "1", "?"] } else { ["yes", "no", ""] }
      text.add(",{if rng.below(60) == 0 { "x" } else { cells[rng.below(3)] }}")
    }
  }

  Fs.files["products"] = copy text.bytes
  size = 1 + rng.below(1 << rng.below(8))
  expected = "{plain_files.read_products(text)}" catch e { "{e}" }
  expect ("{read_products("products", size).stock.products()}" catch Mistake(e) { "{e}" })
    == expected
  expect ("{catalog.read(text, size).stock.products()}" catch e { "{e}" }) == expected
}

test "a byte that isn't UTF-8 is reported before a mistake on an earlier line" {
  Fs.files["products"] =
    concat(["product,price,floor,ram+\na,x,0,1\nb,1,0,1\nc", [u8(0xff)], ",1,0,1\n"])
  expect read_products("products", 8) fails Mistake { line: 4, message: "it isn't UTF-8 text" }
}
