// The operator's description of the helpline, which is read from a JSON file at startup.
import json { Json }
import ./evidence { Threshold }
import ./names { Desk, Name, Phrase, Post, Topic }

pub data Helpline is Json {
  desks: Map<Desk, List<Name>>,  // each with its agents
  seniors: List<Name>,
  managers: List<Name>,
  menu: Menu,
  calls_to_reroute: Threshold = 20,
  seconds_to_answer: SecondsToAnswer = 300,
  seconds_to_return: SecondsToReturn = 1_800,
}

// How long an agent or a senior may leave their caller unanswered.
pub type SecondsToAnswer = Int where 1 <= it <= 3_600

// How long a call is held for a caller who has been cut off.
pub type SecondsToReturn = Int where 1 <= it <= 86_400

pub data Menu is Json { question: Phrase, choices: List<Choice> }
pub data Choice is Json { name: Name, label: Phrase, then: Next }
pub type Next = desk(Desk) | ask(Menu)

// Where a series of menu answers ends.
pub data Route { topic: Topic, menu_desk: Desk }

// Returns the choice's topic, given that of the choice which led to its question.
pub fn Choice.topic(self, parent: Topic?) -> Topic {
  if parent is some(topic) { "{topic}/{@name}" } else { @name }
}

pub fn Menu.routes(self, parent: Topic? = none) -> List<Route> {
  var routes = List<Route>()
  for choice in @choices {
    match choice.then {
      :desk(desk) => routes.push(Route { topic: choice.topic(parent), menu_desk: desk })
      :ask(menu) => routes.append(menu.routes(choice.topic(parent)))
    }
  }

  routes
}

pub spec fn Helpline.lists(self, name: Name, post: Post) -> Bool {
  match post {
    :desk(desk) => @desks.get(desk) is some(agents) and agents.has(name)
    :senior => @seniors.has(name)
  }
}

pub fn Helpline.post_of(self, name: Name) -> Post? {
  claim if result is some(post) { @lists(name, post) }

  for desk, agents in @desks {
    if agents.has(name) { return :desk(desk) }
  }

  if @seniors.has(name) { :senior } else { none }
}

pub fn Helpline.staff(self) -> List<Name> {
  @desks.values().flat_map(agents => agents) + @seniors + @managers
}

// Returns what's wrong with the helpline, if anything is.
pub fn Helpline.mistake(self) -> Text? {
  if @seniors.is_empty() { return "there's no senior to take joint calls" }
  for desk, agents in @desks {
    if desk == names.senior_title { return "a desk can't be named {desk}" }
    if agents.is_empty() { return "the desk {desk} has no agents" }
  }

  if first_repeat(@staff()) is some(name) { return "{name} is listed twice" }
  @menu.mistake(@desks.keys())
}

fn Menu.mistake(self, desks: [Desk]) -> Text? {
  if @choices.is_empty() { return "a question has no choices: {@question}" }
  if first_repeat(@choices.map(choice => choice.name)) is some(name) {
    return "a question has two choices named {name}"
  }

  for choice in @choices {
    match choice.then {
      :desk(desk) => if not desks.has(desk) { return "the menu names an unknown desk, {desk}" }
      :ask(menu) => if menu.mistake(desks) is some(mistake) { return mistake }
    }
  }

  none
}

fn first_repeat(listed: [Name]) -> Name? {
  var seen = Set<Name>()
  for name in listed {
    if not seen.add(name) { return name }
  }

  none
}
