// Whether a duel stands alone or is part of a ladder, and which screens that gives it.
import ./ladder { Rung }
import ./ladder_screens
import ./narration
import ./view { View }

pub type Mode = single | ladder(Rung)

pub fn Mode.help(self) -> Text {
  match self {
    :single => narration.help
    :ladder(_) => ladder_screens.help
  }
}

pub fn Mode.board(self, view: View) -> Text {
  match self {
    :single => narration.board(view)
    :ladder(rung) => ladder_screens.board(view, rung)
  }
}

// The answer to `rules` during a duel.
pub fn Mode.rules(self, view: View) -> Text {
  match self {
    :single => narration.board(view)
    :ladder(rung) => ladder_screens.rules(view, rung)
  }
}
