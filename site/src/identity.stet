// Keeps the question "same truck or another?" about a ticket, until she answers it.
import ./likeness

// The ticket could be that of a logged truck with its number, or of `pasted_over`, which is the
// place of the truck that was open when it was pasted.
pub data Question { pasted_over: Int? = none }

pub type Part = Text where not it.is_empty()

// If the ticket was pasted among the last truck's text, `own_part` has it alone until the rest is
// erased. That may be before or after she answers.
pub type Identity { pub readonly question: Question?, pub readonly own_part: Part? }

pub fn Identity.new(question: Question? = none, take own_part: Part? = none) -> Identity {
  Identity { question, own_part }
}

pub fn Identity.is_in_doubt(self) -> Bool { @question is not none }

pub fn Identity.pasted_over(self) -> Int? { @question?.pasted_over }

// This keeps a question that's already open.
pub fn Identity.ask(edit self) { @question = @question else Question {} }

pub fn Identity.ask_about(edit self, pasted_over: Int?) { @question = Question { pasted_over } }

pub fn Identity.settle(edit self) { @question = none }

// The box also has the last truck's text, unless this is none.
pub fn Identity.set_own_part(edit self, take own_part: Part?) { @own_part = own_part }

// Whether the box has lost the last truck's text, and has this one's alone.
pub fn Identity.is_alone_in(self, box: Str) -> Bool {
  @own_part is some(own) and likeness.has_same_text(own, box)
}
