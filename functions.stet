// Roots, powers and the other elementary functions. Angles are in radians.

part of doubt

pub fn Number.sqrt(self, label: Str = "") -> Number uses RandomBits {
  claim result.descends_from(self, self, label)
  claim result.stays_near(i => @copies[i].sqrt(), @is_exact)
  claim if @is_noise() {
    result.history.has(Warning { trouble: :function_of_noise, label })
  }

  claim if every i in 0..8 { rules.is_exact_root(@copies[i]) } {
    result.is_exact == @is_exact
      and every i in 0..8 { identical(result.copies[i], @copies[i].sqrt()) }
  }

  var root = derive(self, self, arithmetic.square_root(@copies, RandomBits.next()), label)
  if @is_noise() { root.history.add(:function_of_noise, label) }
  root
}

pub fn Number.pow(self, exponent: Number, label: Str = "") -> Number uses RandomBits {
  claim result.descends_from(self, exponent, label)
  claim if @is_noise() {
    result.history.has(Warning { trouble: :function_of_noise, label })
  }

  bits = RandomBits.next()
  rounded = copies.round(bits, index => elementary.pow(@copies[index], exponent.copies[index]))
  var power = derive(self, exponent, rounded, label)
  if @is_noise() { power.history.add(:function_of_noise, label) }
  power
}

pub fn Number.ln(self, label: Str = "") -> Number uses RandomBits {
  claim result.descends_from(self, self, label)
  claim if @is_noise() {
    result.history.has(Warning { trouble: :function_of_noise, label })
  }

  var logarithm = @apply(elementary.ln, label)
  if @is_noise() { logarithm.history.add(:function_of_noise, label) }
  logarithm
}

// Unlike those above, the rest are smooth around zero, so noise there does them no harm.

pub fn Number.exp(self, label: Str = "") -> Number uses RandomBits {
  claim result.descends_from(self, self, label)

  @apply(elementary.exp, label)
}

pub fn Number.sin(self, label: Str = "") -> Number uses RandomBits {
  claim result.descends_from(self, self, label)

  @apply(elementary.sin, label)
}

pub fn Number.cos(self, label: Str = "") -> Number uses RandomBits {
  claim result.descends_from(self, self, label)

  @apply(elementary.cos, label)
}

pub fn Number.atan(self, label: Str = "") -> Number uses RandomBits {
  claim result.descends_from(self, self, label)

  @apply(elementary.atan, label)
}

fn Number.apply(self, function: pure fn(F64) -> Bracket, label: Str) -> Number {
  derive(self, self, copies.round(RandomBits.next(), index => function(@copies[index])), label)
}
