// Proves that a hover is no more than a tick to everything that Enter goes by. It takes two calls
// to say that, so this makes both. Nothing calls it.

part of typeahead

pub fn hover_or_tick(session: Session, now: Duration) -> ProofOnly<Bool> {
  claim result

  var hovered = session, ticked = session
  after_hover = hovered.hover(now)
  after_tick = ticked.tick(now)
  proof_only(
    after_hover.outcome == after_tick.outcome
      and after_hover.send == after_tick.send
      and after_hover.cancel == after_tick.cancel
      and hovered.search == ticked.search
      and hovered.phase == ticked.phase
      and hovered.menu.highlighted() == ticked.menu.highlighted()
  )
}
