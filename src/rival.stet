// Who the computer plays as, from the weakest to the strongest.

pub type Rival = rookie | regular | champion
