// An exact count, which can be multiplied past 64 bits and is still cheap to add one to.
import big

// Every sum of big numbers allocates, so only what comes of multiplying is kept in one.
pub type Count { singles: Int, products: big.Integer }
  claim @singles >= 0 and @products.value() >= 0

pub spec fn Count.value(self) -> Int { @singles + @products.value() }

pub fn Count.new(count: Size) -> Count {
  claim result.value() == count

  Count { singles: count, products: big.Integer.from_int(0) }
}

pub fn Count.add(edit self, more: Count) {
  claim @value() == (old self).value() + more.value()

  @singles += more.singles
  if not more.products.is_zero() { @products = @products.add(more.products) }
}

pub fn Count.times(self, factor: Size) -> Count {
  claim result.value() == @value() * factor

  Count { singles: 0, products: @total().mul_int(factor) }
}

pub fn Count.is_more_than(self, limit: Int) -> Bool {
  claim result == (@value() > limit)

  @singles > limit or (not @products.is_zero() and @total().sub_int(limit).sign() > 0)
}

pub fn Count.total(self) -> big.Integer {
  claim result.value() == @value()

  @products.add_int(@singles)
}
