// The operator's description of the helpline, which is read from a JSON file at startup.
import json { Json }
import ./names { Desk, Name, Phrase, Topic }

pub data Helpline is Json { desks: List<Desk>, menu: Menu }

pub data Menu is Json { question: Phrase, choices: List<Choice> }
pub data Choice is Json { name: Name, label: Phrase, then: Next }
pub type Next = desk(Desk) | ask(Menu)

// Where a series of menu answers ends.
pub data Route { topic: Topic, menu_desk: Desk }

// Returns what's wrong with the helpline, if anything is.
pub fn Helpline.mistake(self) -> Text? { @menu.mistake(@desks) }

fn Menu.mistake(self, desks: [Desk]) -> Text? {
  if @choices.is_empty() { return "a question has no choices: {@question}" }

  var seen = Set<Text>()
  for choice in @choices {
    if not seen.add(choice.name) { return "a question has two choices named {choice.name}" }
    match choice.then {
      :desk(desk) => if not desks.has(desk) { return "the menu names an unknown desk, {desk}" }
      :ask(menu) => if menu.mistake(desks) is some(mistake) { return mistake }
    }
  }

  none
}
