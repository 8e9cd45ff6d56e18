stet 55 sha384:26ddffcae810c9e652173bd82c143449b901fbec22662ef3d37be99e9c436ea6b13803723d2f2c6d0cbd96cded67af8a

// All that this program may access. If its code needs more, stet check says what to add.
limits src/main.stet
  nobody may use files, network, programs
  only src/main, src/session may use ports
  // Apart from the referee, only the players' views and the last screen read a password.
  only src/duel, src/game, src/ending may use src/duel.Duel.secret
  // A ladder gets the passwords of a duel that's over, to retire them.
  only src/ladder may use src/duel.Duel.revealed_passwords
  // A reminder is only for the player, and the computer doesn't hear of it.
  only src/session may use src/duel.Duel.repeat_of
  only src/game, src/bout may use src/game.Game.view
  only src/session may use src/ending.ending
  // The seed would give anyone else the computer's first password.
  only src/bout may use src/computer.choose_password, src/computer.invent_password
  // Every generator comes from the one list of streams, which is proved to keep them apart.
  only src/stream may use random.new, random.stream
  // Moves are only chosen and played in a bout, which is proved to keep the computer blind.
  only src/bout may use src/computer.choose_move, src/game.Game.play
