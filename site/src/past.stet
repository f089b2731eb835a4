// A list of what has happened, which claims can read and the page never stores.
pub type Past<T> { items: ProofOnly<List<T>> }

// There's nothing to compare at run time. Without this, a record that holds one would have no `==`.
pub Past<T> is Equal {
  fn equals(self, other: Self) -> Bool { true }
}

pub fn Past.new<T>() -> Past<T> { Past { items: proof_only([]) } }

pub spec fn Past.all<T>(self) -> [T] { @items }

pub fn Past.add<T>(edit self, added: [T]) { @items = proof_only(@items + added) }
