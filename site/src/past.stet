// A list of what has happened, which claims can read and the page never stores.
pub type Past<T> { kept: ProofOnly<List<T>> }

// There's nothing to compare at run time. Without this, a record that holds one would have no `==`.
pub Past<T> is Equal {
  fn equals(self, other: Self) -> Bool { true }
}

pub fn Past.new<T>() -> Past<T> { Past { kept: proof_only([]) } }

pub spec fn Past.all<T>(self) -> [T] { @kept }

pub fn Past.add<T>(edit self, items: [T]) { @kept = proof_only(@kept + items) }
