// Reads numbers as a Dutch homeowner would type them.
import ./units { Transmittance }

// Accepts a comma for the decimal point.
pub fn decimal<D: Decimal>(text: Str) -> D? { D.read(text.trim().replace(",", ".")) }

// Accepts zeros after a point or a comma, as in "55,0".
pub fn whole(text: Str) -> Int? {
  pointed = text.replace(",", ".")
  (digits, some(zeros)) = pointed.cut('.') else return text.to_int()
  if zeros.is_empty() or zeros.bytes.any(digit => digit != '0') { return none }
  digits.to_int()
}

// Exactly three digits follow a point or a comma, as in "1.200". The lengths in a product don't
// count, since they may be measured to the millimeter.
pub fn may_have_thousands(text: Str) -> Bool {
  if with_plain_x(text).has('x') { return false }
  pointed = text.replace(",", ".")
  pointed.split('.').list()[1..].any(group => group.skip(0, decimal_digits) == 3)
}

const decimal_digits = ascii_set("0123456789")

// Writes each multiplication sign as "x".
fn with_plain_x(text: Str) -> Text { text.lower_ascii().replace("×", "x").replace("*", "x") }

type Meters = Decimal(3)
type Product = Decimal(9)

// Reads a size, or this many lengths to multiply, as in "5,4 x 2,6". Only a product is rounded.
pub fn size<D: Decimal>(text: Str, dimensions: Int) -> D? {
  factors = with_plain_x(text)
  count = factors.count("x") + 1
  if count == 1 { return decimal<D>(text) }
  if count > dimensions { return none }

  var product: Product = 1
  for factor in factors.split('x') {
    length = try decimal<Meters>(factor)
    if length <= 0 { return none }
    product = try product.mul(length, :half_up)
  }

  D.from_decimal(product, :half_up)
}

type Resistance = Decimal(3)

// The still air on the two faces of an outside wall adds this to its Rc, in m²K/W.
const surface_resistance: Resistance = 0.17

// Reads a U-value, or the Rc value that Dutch builders quote, as in "Rc 3,5".
pub fn transmittance(text: Str) -> Transmittance? {
  lower = text.trim().lower_ascii()
  rest = lower.strip_prefix("rc") else return decimal<Transmittance>(text)
  resistance = try decimal<Resistance>(rest)
  if resistance < 0 { return none }
  total = try resistance.checked_add(surface_resistance)
  Transmittance.from_ratio(1000, total.units, :half_up)
}
