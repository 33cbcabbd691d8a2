import doubt { RandomBits }

// Gives every operation the same word.
pub data FixedBits { bits: u64 }

pub FixedBits is RandomBits {
  fn next(self) -> u64 { @bits }
}
