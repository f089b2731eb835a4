import ./sale { Sale }

pub fn play(edit sale: Sale, ticks: Int) {
  for _ in 0..ticks { sale.step() }
}
