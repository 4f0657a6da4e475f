// The reasons for which a well-formed request is refused. A case's name is its error code.
import error

pub table Refusal | message: Literal {
  too_many_offers | "A job holds at most 100 offers. Remove an old one."
}

pub fn Refusal.error(self) -> error.Error { error.conflict("{@message}", code: "{self}") }
