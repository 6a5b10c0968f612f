// The quantities and names that every other module uses.

// Exact to a hundredth of a gram, so that totals and comparisons with a limit never round.
pub type Grams = Decimal(2)

// One bag's net weight. A bag that missed its fill weighs 0.
pub type Weight = Grams where 0 <= it <= 100_000

// A line's filler heads are numbered from 1.
pub const max_heads = 64
pub type Head = Int where 1 <= it <= max_heads

// The plant's own name for a product, a line or a lot. It has to fit in a path.
pub type Code = Text
  where is_code(it), "must be 1 to 64 letters, digits, '-', '_' or '.', and not begin with '.'"

fn is_code(text: Str) -> Bool {
  1 <= text.size <= 64
    and not text.starts_with(".")
    and text.bytes.all(byte => byte.is_letter() or byte.is_digit() or byte is '-' | '_' | '.')
}

expect is_code("L2027-01.a_7")
expect not is_code(each("", "..", "a/b", "a b", "é"))
expect is_code("a".repeat(64)) and not is_code("a".repeat(65))
