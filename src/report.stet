// What managers see: every way through the menu, with the most misleading first.
import ./helpline { Helpline, Route }
import ./names { Desk, Post }
import ./records { Records, Tally }

// Each topic is ranked as if its menu's desk had resolved this many more calls, so that one stray
// call doesn't put a rare topic at the top.
const benefit_of_doubt = 10

pub data Row { route: Route, first_desk: Desk, tally: Tally }

pub fn Row.resolved(self) -> Int { @tally.resolved_by.values().sum() }

// Returns how many calls were resolved, but not by the desk that the menu names. That goes on
// growing after the relay has learned a better desk, since the menu is still wrong.
pub fn Row.misled(self) -> Int {
  @resolved() - (@tally.resolved_by.get(Post.desk(@route.menu_desk)) else 0)
}

// Returns who has resolved the most calls.
pub fn Row.best(self) -> Post? {
  @tally.resolved_by.entry_list().max_by(entry => entry.value)?.key
}

fn Row.score(self) -> F64 { F64(@misled()) / F64(@resolved() + benefit_of_doubt) }

// Topics that tie stay in the menu's order.
pub fn rows(records: Records, helpline: Helpline) -> List<Row> {
  unsorted = helpline.menu.routes().map(route => {
    tally = records.tally(route.topic)
    Row { route, first_desk: tally.first_desk(route, helpline), tally }
  })

  unsorted.sorted_by(row => -row.score())
}
