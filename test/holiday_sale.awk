# Writes a large retailer's sale to the files products and offers: 50,000 products in 20 ranges, and
# 200,000 offers in 40 promotions. To time the program on it, run `awk -f holiday_sale.awk`.

# Each awk has its own rand(), so this is the Park-Miller generator.
function below(n) { state = state * 48271 % 2147483647; return state % n }
function amount(cents) { return sprintf("%d.%02d", int(cents / 100), cents % 100) }
function date(day) {
  return day < 16 ? sprintf("2027-11-%02d", day + 15) : sprintf("2027-12-%02d", day - 15)
}

function cell(k, level) {
  if (k == 1) return 4 * 2 ^ level
  if (k == 2) return 128 * 2 ^ level
  if (k <= 4) return 1000 + 150 * level
  if (k == 5) return (11 + int(level / 2)) "." (level % 2 * 6)
  if (k == 6) return 5 + level
  if (k == 7) return amount(300 - 5 * level)
  return level ? "yes" : "no"
}

function write_product(p,   quality, blank, cells, total, k, grade, level) {
  quality = below(1000)
  blank = below(50) ? 0 : 1 + below(8)
  for (k = 1; k <= 8; k++) {
    # Six of the specifications rise with the product's quality.
    grade = below(1000)
    if (k <= 6) { grade = quality - 360 + below(361); grade += below(361) }
    grade = grade < 0 ? 0 : grade > 999 ? 999 : grade
    level = int(grade * levels[k] / 1000)
    total += int(1000 * level / (levels[k] - 1))
    cells = cells "," (k == blank ? "" : cell(k, level))
  }
  name[p] = sprintf("Model %c-%05d", 65 + below(26), p)
  price[p] = int((30000 + 25 * total) * (960 + below(81)) / 1000)
  cells = amount(int(price[p] * (500 + below(101)) / 1000)) ",Range " (1 + below(20)) cells
  print name[p] "," amount(price[p]) "," cells > "products"
}

function write_promotion(number,   days, first, dates, k, other, p, kind, deal) {
  days = 1 + below(14)
  first = below(43 - days)
  dates = date(first) "," date(first + days - 1)
  for (k = 0; k < count / 10; k++) {
    other = k + below(count - k)
    p = shuffled[other]; shuffled[other] = shuffled[k]; shuffled[k] = p
    kind = below(3)
    if (kind == 0) deal = (5 + below(21)) "% off"
    if (kind == 1) deal = (20 + below(81)) ".00 off"
    if (kind == 2) deal = amount(int(price[p] * (750 + below(201)) / 1000))
    print "Promotion " number "," name[p] "," dates "," deal "," (below(500) ? "no" : "yes") \
      > "offers"
  }
}

BEGIN {
  state = 6
  count = 50000
  split("6 8 60 30 10 20 40 2", levels)
  print "product,price,floor,range=,ram+,disk+,cpu+,gpu+,screen+,battery+,kg-,touch+" > "products"
  for (p = 0; p < count; p++) { write_product(p); shuffled[p] = p }
  print "promotion,product,from,to,deal,locked" > "offers"
  for (number = 1; number <= 40; number++) write_promotion(number)
}
