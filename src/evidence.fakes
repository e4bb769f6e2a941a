// Makes evidence with any route, even one that its calls don't support.
pub fn evidence_of(recent: List<Desk>, learned: Desk?) -> Evidence { Evidence { recent, learned } }
