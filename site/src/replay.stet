// Plays a night again with the same crowd and different moves, to find what each was worth.
import json { Json }
import ./clock { closing_tick }
import ./features { Feature }
import ./moves { Entry, Move, whole_line }
import ./nights { Night }
import ./sale { Sale, has_full_trouble, is_kept, the_end }

// Plays the night up to a tick, making each move on its way. A move may well be refused this time.
// The kept features are pinned on before opening, and no move touches them after that.
fn play(night: Night, entries: [Entry], until: Int, kept: [Feature] = []) -> Sale {
  // Whatever the moves are, and even if an older page saved them.
  claim has_full_trouble(result)
  claim identical(result.night, night)
  claim every feature in kept { is_kept(result, feature) }

  var sale = Sale(night)
  for at, feature in kept {
    invariant sale.history.is_empty() and every other: Feature { sale.board.is_on(other) }
    invariant every other in kept[..at] { sale.pinned.has(other) }

    _ = sale.make(:switch(feature, true), :engineer)
  }

  for entry in entries {
    invariant every feature in kept { is_kept(sale, feature) }

    if entry.tick > until { break }
    if entry.move is :switch(feature, _) | :hand_back(feature) and kept.has(feature) { continue }
    sale.run_until(entry.tick)
    _ = sale.make(entry.move, entry.actor)
  }

  sale.run_until(until)
  sale
}

fn by_engineer(tick: Int, move: Move) -> Entry { Entry { tick, actor: :engineer, move } }

// A replay needs only these, since the console and the night make their own moves again.
fn engineers_moves(sale: Sale) -> List<Entry> {
  sale.journal.filter(entry => entry.actor == :engineer)
}

// Enough to play a sale again as far as it has got.
pub data Script { night: Night = :lanterns, moves: List<Entry> = [], now: Int = 0 }
pub Script is Json

pub fn script_of(sale: Sale) -> Script {
  claim identical(result.night, sale.night)

  Script { night: sale.night, moves: engineers_moves(sale), now: sale.now }
}

pub fn resumed(script: Script) -> Sale {
  claim identical(result.night, script.night)

  // Taking a sale up again lets in no batch that isn't in its script.
  claim before Sale.make(_, move, _) {
    move is not :let_in(_) or script.moves.any(entry => entry.move == move)
  }

  play(script.night, script.moves, script.now)
}

// The sale as it stood at an earlier tick.
pub fn rewound(sale: Sale, tick: Int) -> Sale {
  claim identical(result.night, sale.night)

  // Going back lets in no batch that the engineer didn't.
  claim before Sale.make(_, move, _) {
    move is not :let_in(_) or sale.journal.any(entry => entry.move == move)
  }

  play(sale.night, engineers_moves(sale), tick)
}

// Another night, about to open, with whatever the engineer had set up for this one.
pub fn moved_to(sale: Sale, night: Night) -> Sale {
  claim result.line.admitted == 0
  claim has_full_trouble(result)
  claim identical(result.night, night)

  var fresh = Sale(night)
  for entry in engineers_moves(sale) {
    if entry.move is not :let_in(_) { _ = fresh.make(entry.move, entry.actor) }
  }

  fresh
}

// The same night as the engineer would have played it, had they pinned these features on before
// opening and then left them alone. The console chooses afresh among the others.
pub fn keeping(sale: Sale, kept: [Feature]) -> Sale {
  claim identical(result.night, sale.night)
  claim every feature in kept { is_kept(result, feature) }

  play(sale.night, engineers_moves(sale), the_end, kept: kept)
}

// A fair rival has to face the slowdowns that the engineer injected, for just as long.
fn injections(sale: Sale) -> List<Entry> {
  engineers_moves(sale).filter(entry => entry.move is :slow(_, _))
}

pub fn hands_off(sale: Sale) -> Sale {
  claim identical(result.night, sale.night)

  play(sale.night, injections(sale), the_end)
}

// Having no waiting room is the same as letting everyone in by hand as they arrive.
pub fn without_gate(sale: Sale) -> Sale {
  claim identical(result.night, sale.night)

  open_doors = List.filled_by(closing_tick, tick => by_engineer(tick, :let_in(whole_line)))
  entries = [by_engineer(0, :use_autopilot(false))] + open_doors + injections(sale)
  play(sale.night, entries.sorted_by(entry => entry.tick), the_end)
}
